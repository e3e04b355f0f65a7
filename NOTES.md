# Notes

## Open questions
- **May two crews use one valve at the same time?** The brief doesn't say. It's refused, since the first crew to finish would reopen it and put water into the other's main.
- **What counts as "signed for"?** Here, it's whoever a job's own valves cut off. So if two jobs only cut someone off together, nobody can sign for that, and one of them has to move, or be asked for as a single job.
- **Who covers for a supervisor who's away?** Only a technician's own supervisor can sign, so the admin has to name another.

## Rules that always hold
1. Nobody is told to close a valve unless that valve is approved, and it's within the approved time.
2. A job is approved only when the technician's own supervisor has signed, and customer liaison if it cuts off a school or a care home, and the fire service if it cuts off a hydrant, and the control room after all of them.
3. A signature covers only the valves and the time that its signer saw. Changing either sends the request back to everyone.
4. Nobody signs for someone else, for their own job, or twice for one request.
5. No job is approved if, together with approved or active work, it could cut off anyone that nobody signed for. That stays true whichever of those jobs starts late, finishes early or is withdrawn.
6. Nothing that's done to one job changes another, so a refusal leaves the others intact.
7. No job finishes, or is withdrawn, with a valve still recorded shut. A valve stays recorded shut until someone confirms that it's open.
8. Reopening is never refused because of the time or an approval.
9. Every change to a job is in its history, which is never edited. A job that has ended never changes.

## Who may do what
| Person | May |
|-|-|
| Visitor, or newcomer with no role yet | See no job and no colleague |
| Everyone with a role | See every job, its history and the state of the network |
| Technician | Request, change, withdraw, work and finish their own jobs |
| Supervisor | Sign or send back their own technicians' requests |
| Customer liaison, fire service | Sign or send back the requests that need them |
| Control room | Sign last, send back, and withdraw any job. Call a crew off, and record its reopenings and its finish, as when its phone has died |
| Admin | Give roles, name each technician's supervisor, and invite or disable people. An admin signs nothing |
