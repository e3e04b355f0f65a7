# Notes

## Rules that always hold
1. A job, more time or a widening is approved only when its technician's own supervisor has signed, and customer liaison if it cuts off a school or a care home, and the fire service if it cuts off a hydrant, and the control room after all of them. After a handover, nothing more is approved until the new technician's own supervisor has signed for it.
2. A signature covers only the valves and the time that its signer saw. Changing either sends the request back to everyone.
3. Nobody signs for someone else, for their own job, or twice for one request. Those who are shown as having approved a job are those who signed for its permit, with the times that they did.
4. Nobody is cut off whom nobody signed for, even by more time, a freed valve or a widening. With all the valves that are recorded shut, every dry street is in the footprint of a job that has valves shut. So nothing is approved that could break this together with approved or active work, whichever of those jobs starts late, finishes early or is withdrawn. And no valve is closed if its job clashes with one that still has valves shut, as after an overrun.
5. Only a job's technician closes a valve, or is told to. That valve has to be on its permit, it has to be within the approved time, and none of the permit's valves may be marked faulty. A phone that has shown that a valve is no longer hers to close never tells her to close it, until the server says so afresh.
6. A valve is recorded shut for one job at most. It stays with that job until its technician confirms that it's open, or it's recorded open with the name of someone who saw that. No job finishes, or is withdrawn, with a valve still recorded shut.
7. Neither the time, an approval, a fault nor a widening ever stops a reopening.
8. Once a job's reopening has begun, it closes no more valves. That's how the control room calls a crew off.
9. No job says that its water is back on while the record has any of its streets dry.
10. A valve is marked faulty only by the technician who is closing it, and repaired only by the control room. Who did each, and when, is never edited.
11. A job has one technician at a time, and only that technician or the control room can hand it over. A handover records no valve shut or open.
12. Nothing that's done to one job changes another, so a refusal or a handover leaves the others intact.
13. Every change to a job is in its history, which says who did what and when, and is never edited. A job that has ended never changes.

### Who may do what
| Person | May |
|-|-|
| Visitor, or newcomer with no role yet | See no job and no colleague |
| Everyone with a role | See every job, its history, the state of the network, and who reported and repaired each valve |
| Technician | Request, change, withdraw, work, widen, hand over and finish their own jobs, and report a valve that won't shut |
| Supervisor | Sign or send back their own technicians' requests |
| Customer liaison, fire service | Sign or send back the requests that need them |
| Control room | Sign last, send back, withdraw any job that hasn't begun, and hand over any that hasn't ended. Call a crew off, and record its reopenings (with a witness) and its finish, as when its phone has died. Mark a valve repaired |
| Admin | Give roles, name each technician's supervisor, and invite or disable people. An admin signs nothing |

## Other rules
These add to SPEC.md and README.md. Where one of README.md's known limits differs from them, the rule here is what's intended.

**Requests**
- Times are the town's (Europe/London), and say BST or GMT in the hour that comes twice. A shutoff lasts up to 24 hours, and starts from 30 minutes ago to 90 days ahead. One job may start as another ends.
- The valves and the time that she has chosen are kept in the planner's address, so Back and a reload bring them back.
- Valves are closed in the order that they were tapped, and changing that order counts as a change. Changing only the note keeps the signatures.
- "Signed for" means a job's own footprint. If two jobs only cut someone off together, nobody can sign for that, so one of them has to move, or they have to be asked for as a single job.
- The planner and a job's page also name whoever its valves cut off only together with those that other jobs hold at that time, and which jobs. That leaves out a street that the other jobs cut off anyway. The lists go by a job's footprint, or by those streets if it has none, as in "School Lane, together with job 1". That follows the other jobs as they change, until the job ends or lapses.
- To cover for a supervisor who's away, the admin names another. A signature stands if its signer is replaced or disabled. So does a disabled technician's request, which can be approved and hold valves until the control room withdraws it.
- The desks before the control room sign in any order. Until it's approved, any of them, or the control room, can send a request back with a reason, which drops its signatures.
- A request or a widening that's only waiting reserves nothing. If a clashing one is approved first, or one of its valves is reported faulty, it shows as refused, and why, for as long as that's in the way.
- A request whose time passes before the work begins has lapsed. It stays on its technician's list until she changes or withdraws it.

**In the street**
- A valve counts as shut from "I'm at V9", before it's turned. From then on, the job can't be changed or withdrawn. It's reopened, and finished with what was found.
- Every step needs a connection. A street screen keeps its countdown and any warning without one, and while it's waiting for the server after Back, Forward, another tab or a locked phone. After the last two, she's then where she left off.
- "7 properties without water" counts the job's footprint, and any other dry street that opening its valves would supply. A suggested widening counts those streets too.
- Valves are offered for reopening in reverse, but any order is accepted. Once reopening has begun, the diagram marks just those that are still shut, and shades the whole footprint.
- Whoever is about to record a valve open is shown everyone else who may be turning it. The technician reads "Tess was sent to close V12, and may not know to stop.", and needs only one press. Anyone else has to confirm that they and the technician have been told to stop, again if the names change, and name whoever saw it open, in 1 to 100 characters and not only spaces. That's asked afresh for each valve.
- If someone else records open a valve that she was told to close and hasn't confirmed, her street screen for that job says "V9 is recorded open. If you shut it, ring the control room now." That stands above any step that she has left, and stays after the job has ended. Today's 24 hours count from when the valve was recorded open. Nobody else's screen says it.
- A technician who's given another role can still reopen, finish, withdraw or hand over her jobs, and report the valve that she's at, but can't close a valve. If she's left with no role, only the control room can wind them up.
- If a job's valves are all open again and other jobs still have some of its footprint dry, it shows as "Valves open", and her screen says "Your valves are open". Its page and street screen name each such street, and the jobs whose shut valves are keeping it dry. She can still finish, and it then shows only as "Finished".

**Faulty valves**
- Between "I'm at V12" and confirming it shut, even after the approved end, she can press "V12 won't shut". She's told to wind it fully open, and can back out. Nothing is saved until she confirms. She can't report it after a call-off.
- If a report leaves her with nothing shut, the job has still begun: she can widen it, ask for more time or finish it, and the control room can call it off. If its time is over and the valve has been repaired, it shows as "Water back on", or "Valves open" while a street of its footprint is dry.
- An approved job that includes a faulty valve shows as held up from the report on, unless it's overrunning or reopening. It keeps its approval, and other crews still have to keep clear of it. After the repair, jobs go on with the signatures that they had.
- Every diagram marks a faulty valve, and not by colour alone. Everyone's Today screen lists it, and Faults has every report and repair.

**Overruns and more time**
- A job that has a valve shut at its approved end is overrunning. Approved work that would clash with it is held up, and keeps its approval. A crew that has taken its freed valves keeps shut those that it has shut.
- An overrun blocks clashing work on later days too, until it reopens or is given a new end. If it's at odds with an approved job, it also blocks work that touches the streets at risk, even work that would make no difference.
- More time needs the same desks however few valves are still shut, though only those valves count in its clash check once reopening has begun. The old approval stands meanwhile, for the old time only.

**Widening**
- Its technician can ask from a job's first valve until its reopening begins, with or without a fault, but not while a closure is unconfirmed.
- Its end has to be still to come, and keep to the 24 hours. Asking for the very valves that are approved, in the same order, is refused, since that's only more time.
- While the permit includes a faulty valve, the page suggests the widening with the fewest properties dry, and then with the fewest valves, ignoring other crews. Her shut ones come first, and the rest in number order. If no valves would do, it says so. A job that cuts nobody off and has nothing shut gets no suggestion.
- It replaces any waiting request for more time, and reviewers see which valves and streets are new. While it waits, even if it shows as refused, the old approval stands, but she closes nothing.
- Widening again replaces it, and asking for more time moves its end. Both drop its signatures, unless they ask for just what's already waiting.
- If it's sent back, lapses, or she takes it back, the old approval goes on, and more time is then for the old valves. Beginning to reopen, or finishing, drops it.
- Once approved, it replaces the old approval, and frees the valves that it dropped.

**Handovers**
- "Hand over" is on the job's page until the job ends, and takes effect at once. It's refused if the job has changed hands since the screen showed it. A job can be handed on, or back, and any widening or more time that's waiting goes with it.
- Handing a job back doesn't restore a supervisor's signature that it lost.
- If his supervisor has already signed the request for another desk, they can't sign it twice (rule 3). It waits until it's sent back, or he has another supervisor.
- Anyone who used to have the job sees it as a colleague does. Their street screen says "Job 1 has been handed to Theo.", naming whoever has it now.
- If it's handed over between "I'm at V12" and confirming that, the new technician is told to close V12. Both then count as having been sent to it.

**Mail and lists**
- Reviewers are mailed when it's their turn, or when they come to a desk that has something waiting, and a technician when her request is approved or sent back. A refusal, its lifting and a repair show only on the page. Nobody is mailed news who is disabled or has no role.
- An overrun is mailed once to its technician, to the desks that its permit needs, and to whoever signed for it.
- "V12 has been reported faulty." is mailed once to the control room, and once to each other technician who has a job that it holds up, or a waiting request or widening that it refuses.
- "Job 1 has been handed to Theo." is mailed once to each of the two, unless they made the handover. Later news goes to the new technician. He isn't mailed an approval, a sending back or an overrun from before he had the job.
- "Job 1 has been withdrawn." is mailed once to its technician and to everyone whose signature stood on it, apart from whoever withdrew it.
- A mail about a job that the relay refuses, or that has been failing for three days, is logged and dropped, and that person's next goes on. A fault's mail is about a valve, and isn't kept in order with those.
- If someone else withdrew her job, it stays on her Today screen until its planned end, with who withdrew it and any reason. It comes first under "Waiting for you", and counts in the page's title.
- The schedule and the log have every job that hasn't ended, and the latest 500. Older ones are still at /jobs/NUMBER.
