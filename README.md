# Permission to Close Valves

This is a web app for a water company's staff. A leak technician uses it to get permission to shut off a stretch of main, so that nobody loses their water unless the right people have agreed.

She taps valves on a diagram of Wendlebrook, an invented town, and whoever would go dry decides who has to sign. Reviewers see other crews' plans beside hers. Once it's approved, her phone leads her through one valve at a time, and back again. If a valve won't shut, she reports it, and the page suggests how to widen the job around it. At the end of her shift, she can hand the job to another technician. NOTES.md has the rules, and who may do what.

## Your first shutoff
You need Stet, and Node 22.15 or later. Run this in the project's folder, and wait for it to print "ready 8080":

    ADMIN_EMAIL=admin@example.com ADMIN_PASSWORD=wendlebrook-water stet run

It saves in the folder data/, and prints each mail in the terminal instead of sending it. You'll play four people in one browser. To become another, press the round badge at the top right, press "Sign out", and sign in again.

1. **Invite the staff.** Open http://127.0.0.1:8080, and sign in as admin@example.com with the password `wendlebrook-water`. Open People, and invite these three:

   | Name | Email | Role |
   |-|-|-|
   | Tess | tess@example.com | Leak technician |
   | Sam | sam@example.com | Supervisor |
   | Cora | cora@example.com | Control room |

2. **Name her supervisor.** Press "Set role" in Tess's row, choose Sam under "Supervised by", and press "Save".
3. **Accept the invitations.** Among the requests that it logs, the terminal has printed a link for each of them, under "You're invited". Open each link, type `wendlebrook-water`, and press "Set password". After the last, press "Sign in with it".
4. **Ask, as Tess.** Press "Request a shutoff", and tap V19, near the bottom of the diagram. The page says "7 properties would go dry". Leave the time, which has already begun, and press "Send for approval".
5. **Sign, as Sam and then as Cora.** Each presses "Review job 1", and then "Approve". Heron Close has only homes, so nobody else has to sign.
6. **Close the valve, as Tess.** Press "Go to job 1's valves", "I'm at V19" and "V19 is shut". The screen says "7 properties without water".
7. **Put the water back on.** Press "Start reopening", "Yes, reopen" and "V19 is open", and then "No leak in this stretch". The job's page now says "Finished", and its history has every step.

To see a clash, request V9, V12 and V14 (Mill Lane), and then V11, V13 and V15 (Tannery Row) for the same time. Each is one street, but together they cut off the whole south bank.

To see a widening, get Mill Lane approved, shut V9, and press "V12 won't shut" at the next valve. Confirm that it's fully open, and press "Widen the job". That cuts off a hydrant, so invite someone from the fire service to sign.

People can also join by themselves, and see no jobs until an admin gives them a role. Any admin can demote or disable another.

## Known limits
**A phone with no signal can't be called off,** and doesn't hear of a handover. Unless she leaves the screen, it goes on saying "Close V9" until the approved time ends, and it can only warn her once its signal is back. So when the control room records a valve open, that rests on its word that everyone who was sent to the valve has been told to stop, and that the person it names saw it open.

These bugs are still open:
- If another crew's overrun stops a job part way, its page says "Closing valves", and not "Held up". Its street screen does say to wait, and for which job.
- An overrun can be mailed twice to someone who is disabled and then enabled again while it lasts.
- A handover that's delayed on its way is still accepted if the job has meanwhile gone to someone else and come back.
- Once a job overruns, its request for more time no longer shows on other jobs' pages. So a reviewer can approve work that shuts that request out, with no warning.
- A Change screen that was left open goes on showing the old valves and time after they've been changed on another device. It refuses once, but a second press undoes that change, and drops its approval.
- The street screen's row of valves calls one "open" when it's another job that has it shut.
- Near the 24-hour limit, a waiting request for more time vanishes from the street screen, along with "Ask for more time".
- The job log's search doesn't go by the start that a row shows. "Tue" and "09:00" find nothing, and "2 Mar" can find other days.

These two are meant to be so:
- A job's screens speak of its own valves. Inside another crew's shutoff, it can still say "Water still reaches every street by another way", or "Water on by 11:00" though the other lasts until 15:00.
- A job that has ended doesn't remember whom it cut off only together with another. The log may then say "V7 and V9, nobody cut off".

## What's proved
`stet prove` shows that the server's record and replies keep these promises, each as far as the lines under it say. The numbers point to the rules in NOTES.md. A job's *footprint* is the streets that its own valves cut off, and its *permit* is the valves and the time that were approved. A *desk* is the supervisor, customer liaison, the fire service or the control room. A job's technician is whoever has it now.

**Nobody loses water unless it was signed for (rule 4).**
- A street counts as dry exactly when no run of open valves joins it to a source. Every street that's dry on the record is in the footprint of a fully signed job that has valves shut, though that job's time may have run out.
- Nothing is approved, including more time or a widening, if it clashes with a job that's approved or overrunning. So it never needs a valve that such a job may have shut. It can only cut off its own footprint, or that of a job that's at work then, even if some of them start late or finish early. Each closure is checked again, against every job that has a valve shut.
- Once a job's reopening has begun, it holds just the valves that it still has shut. Its whole footprint counts as signed for until its approved end, so another crew may cut those streets off again. After that end, only what its shut valves cut off counts.

**An approval means that the right people signed for that very work (rules 1 to 3).**
- The desks that have to sign follow from what's in the footprint, and nothing is approved until they all have, with the control room last. Nobody asks for a shutoff, a change of valves or time, more time or a widening without a supervisor to sign for them.
- Nobody signs for another desk, twice for one request, or for their own job, and a supervisor signs only for their own technician. That goes by who has the job at that moment, so someone who has handed a job over may sign it if they're given a desk.
- A signature only goes on the valves and the time that the signer's page sent. A change of either drops every signature. It drops the approval too, unless the job is under way.
- The server names as a job's approvers just those who signed its permit, with their times. While more time or a widening is in review, it names those who have signed for that instead. Telling whether one is in review is only tested.

**A valve is only closed as it was approved (rules 5 and 8).**
- Only a job's technician records a valve shut or is told by the server to close it, and only a valve on the permit, in the approved time. Neither happens while one of the permit's valves is faulty, or while a widening waits. Once its reopening has begun, a job closes no more valves.
- A widening keeps the start and the whole footprint, and doesn't end earlier. Until it's dropped, it includes every valve that the job has shut.

**A shut valve stays on the record until it's confirmed open, and nothing stops that (rules 6, 7 and 9).**
- No valve is recorded shut for two jobs, and no job ends with one recorded shut. A valve is recorded open only by its job's technician, or with a witness's name in the history. That it's the name that was typed is only tested.
- The control room always gets the street screen, and so does the technician while she has any role. If a valve is shut, either can begin reopening, record each shut valve open, and then finish. The control room has only to name a witness, and confirm that she has been told to stop. Neither the time, an approval, a fault nor a widening can get in the way.
- The server only gives a job the status "Water back on" if all of its footprint has water on the record. At her last step, it sends her street screen something that's still dry just when that isn't so. Which streets and jobs it names is only tested.

**A valve that won't shut is kept out of use (rule 10).**
- While its technician has any role, her report of the valve that she's closing is accepted. It records just that valve open, marks it faulty, and doesn't begin her reopening. Nothing else marks a valve faulty, and only the control room marks it repaired. Who did each, and when, is saved and never edited.
- A request, a change of valves or time, or a widening is refused if it includes a faulty valve. One that was already waiting can't be signed, even if its end is moved. More time for the approved valves is the one exception.

**A handover leaves the work as it stands (rules 1, 3 and 11).**
- Only a job's technician or the control room hands it over. It goes to whoever was chosen, and only if it's with the technician whom the page showed. It keeps its valves, time, note and approval, and no valve is recorded shut or open.
- It only goes to someone who has a supervisor, and whose signature isn't on its request or its permit. Whatever could still be approved loses any other supervisor's signature, and keeps the rest. So nothing more is approved until someone who supervised him at the handover, or has since, has signed.
- Someone who used to have a job still gets its street screen while they have a role. The server gives them no step, unless it's theirs again or they're in the control room. No other colleague gets that screen.

**The record says who did what (rules 12 and 13).**
- No change touches two jobs, and an ended job never changes. Each change adds one line to a history that's never edited, which says who made it, when, and just what changed.
- Nobody does anything to a job that NOTES.md doesn't allow their role. Only an admin names a supervisor or renames someone else.
- The list that the schedule is drawn from has every job that hasn't ended.

### Where the proofs stop
- They're about the record and the server's replies, and not about the valves in the ground or what the page draws. With no signal, a street screen that stays in view shows an old reply, which may say to close a valve when the server no longer would.
- They trust Stet's store and sign-in, the server's clock, and the town's data. They say nothing of a call that panics, or whose save fails.
- A plan is checked against the jobs as they stand when it's approved. A later overrun can still get in its way, which is why each closure is checked again. Nothing makes the water come back on time.
- They cover the changes that this build makes. Jobs that another build saved are checked at a start, and the server won't start if they break src/invariants.stet. Their history isn't checked, and a job that an earlier release handed over may still have the old supervisor's signature.

## What's only tested
`stet test` tries all of these on examples or on generated cases, and none of them is proved.
- Fair requests, signatures, closures, more time, widenings, repairs and handovers get through, and a fault doesn't stop more time. The clash check is compared with a model that tries every combination of jobs. So is the server, on generated days of two technicians' work, with faults, widenings and handovers among them. That model has no opinion once an overrun has put other jobs at odds.
- A request that clashes is refused as soon as it's made, and one that was sent back can't be signed until it's sent again.
- The page names whom a job cuts off only together with other jobs, and the street screen counts who is without water.
- The suggested valves are the best ones. They're compared with a search of every choice of valves, and the server checks them like any others.
- A job is only offered and handed to a technician who has accepted their invitation and isn't disabled.
- Outsiders learn nothing about jobs, and only admins see email addresses or manage other people's accounts.
- The limits on a request's time, each job's status, the town's own data, the mail and all that the page shows are as they should be. That includes the history, the withdrawals on Today, the marks on faulty valves and what a widening adds.
- She's warned if someone else records her valve open, before or after a handover, and Today repeats that for 24 hours. Whoever records the valve open is first shown who'd be warned.
- A street screen that she comes back to gives no step until the server has answered (rule 5). That's tried on generated trips through links, Back, Forward and two tabs. A phone with no signal stops asking for a closure on time.
- Someone's mails about a job keep their order through outages, a slow relay, restarts and an upgrade. A full or unknown mailbox holds up nobody else.
- The record survives races, lost replies, stale screens and crashes.
- The time to list the jobs grows no faster than their number, up to 3,000 waiting requests.

Keeping a phone's screen awake isn't tested, and nothing has been tried on a real phone.

## Finding your way
- share/ has the town, the flow of water, the clash check and what counts as a widening, which the page and the server both use. Anyone who loads the page can read it, so a real network would have to be served only to staff.
- src/ is the server. Start at job.stet, then access.stet, safety_rules.stet and fault_rules.stet. invariants.stet says what's true of the saved jobs as a whole, and the files that end in _proof.stet say why.
- For the work in the street, valves.stet has the steps, fieldwork.stet has what the screen is sent, and turners.stet finds who may be turning a valve. For mail, notices.stet picks who hears, and notice_mail.stet sends it.
- site/src/ is the page, with a file for each screen.

While you work, add `--watch` to `stet run` and open http://127.0.0.1:8081, which follows your edits. Before you commit, run `stet test` and `stet prove`.

The page uses Stet's look, icons, avatar, dialog, extra/zoomable and extra/data_table. It leaves out toasts, since a message mustn't fade while she's turning a key, and tooltips, menus, the combobox and MultiSelect, since their targets are too small for gloves. It leaves out tabs, since a reviewer needs the footprint and the other crews in view together.

## Putting it online
Stet's pages are experimental. Run `stet accept` whenever the saved types have changed.

For a hosting service, run `stet release --verify --target x86_64-linux-gnu` and then `stet deploy docker`, which adds a Dockerfile and out/backup. Ship everything in out/, and give it these settings. `stet doc DEPLOY BACKUPS` has the rest.
- HOST=0.0.0.0 serves other machines, and PORT is 8080 by default. HOSTS lists the names that people call it by, separated by commas, such as notes.example.com or a router's nas.lan or nas.fritz.box. The server refuses any other, apart from an address or a local name such as localhost.
- STET_BEHIND_PROXY=https says that a proxy in front of it handles TLS. With no proxy, as on a local network, set it to `none`. Passwords and cookies then travel unencrypted.
- DATA is the folder that it saves in, which has to be on a disk that lasts. After the first start, set DATA_THERE=1, so that it won't start empty if that disk is missing. Back it up with `out/backup --from FOLDER --to NEW_FOLDER`, and never with cp.
- ADMIN_EMAIL and ADMIN_PASSWORD add an admin. Use an address that's yours, since its mail can reset the password. If no admin can sign in, a new address adds another.
- SMTP is the mail relay's HOST:PORT, and SMTP_LOGIN is user:password@HOST if it needs a login. MAIL_FROM is the sender's address, and SITE_URL is where a mail's links lead.
