# Reviews

## 2027-01-08, at 20bb5cb

Five bugs, all in what people are shown or told. The first could get a valve shut with no record, and the last three are small. Nothing that was tried lost data, let an outsider in, or left a street dry outside every job's footprint.

Tess and Theo are technicians, Sam supervises both, Lia is customer liaison, and Cora is the control room. Unless it says otherwise, job 1 is Tess's, for V9, V12 and V14 (Mill Lane), approved for 09:00 to 11:00.

### What was tried
- **The built server:** six callers at once made about 170,000 calls on 847 jobs, with overruns, faults, widenings and handovers. A separate model of the mains checked who was dry and who had to sign, and always agreed. No call got a 5xx. After `kill -9`, every job read the same, and no mail was sent again.
- **Odd calls:** a visitor, a newcomer, a repeated request, extreme job numbers and dates, all 19 valves, and a note of 500 emoji.
- **Size:** with 2,000 approved jobs and 3,000 waiting, listing them takes 1.5 s, and a closure 24 ms.
- **The page,** in scenes, some of them in Chromium: Back, reloads, lost replies, no signal, changes of role, the hour that the clocks skip, and a 360-pixel screen with 15 technicians.
- **Not tried:** a real phone, a real mail relay, a damaged data file, or the page with thousands of jobs.

### Bugs

**1. Back brings "Close V12" back after her phone has heard that the job isn't hers, or has ended.**
- **Input:** Tess shuts V9, presses "I'm at V12", and then "Job 1". Cora hands the job to Theo, who reports V12 faulty. Tess's page shows "Theo", "Held up" and "V12 is faulty". Her signal goes, and she presses Back.
- **Right answer:** no step. Only a job's technician is told to close a valve, and never a faulty one (rules 1 and 16). README.md excuses a phone that hasn't heard, but this one had.
- **What it did:** "Close V12", "13 turns clockwise, slowly", above a notice that the page couldn't be brought up to date. If she obeys, V12 is shut in the ground and recorded open, and she's only warned once her signal is back.
- It does the same after a handover alone, and after Cora has called her off, recorded both valves open and finished the job, which Tess's page showed as "Finished". The instruction was still there ten minutes later. It happened after four minutes on the job's page, but not after six, nor when she made the handover herself.

**2. A crew that cuts off a school with freed valves is told that nobody loses water, and so are its reviewers.**
- **Input:** job 1 is for V4, V7 and V9 (School Lane). Tess shuts all three, and reopens V9 and V7, so the school has water again. Theo asks for V7 and V9 from 09:00 to 13:00. Sam and Cora sign, and he shuts both.
- **Right answer:** NOTES.md allows the job, since School Lane is signed for until 11:00. But no screen should say that it has water. With V4 still shut, his valves cut off 7 properties, including St Anne's Primary, and a hydrant.
- **What it did:** the page that Sam signs on says "Closing V7 and V9 cuts off: Nobody. Water still reaches every street by another way." Theo's street screen then says "0 properties without water", while Today says that 7 properties and a hydrant are dry.

**3. A job that an overrun stops part way isn't shown as held up.**
- **Input:** Tess shuts all three, and reopens V14 and V12. Theo's job 2, for V12 and V14 from 09:00 to 13:00, is approved, and he shuts V12. At 11:05 she still has V9 shut, and Cora opens job 2.
- **Right answer:** "Held up", and why. NOTES.md says that approved work that would clash with an overrun is held up. That's what shows if he hasn't begun, or if a fault stops him part way.
- **What it did:** "Closing valves" and "Shut now: V12.", with no word that he's waiting. His street screen does say "Leave V14 as it is", and names job 1.

**4. An overrun can be mailed twice.**
- **Input:** Tess still has all three shut at 11:05, and Cora has been mailed. The admin disables Cora, Tess reopens V14, and the admin enables Cora again.
- **Right answer:** one mail, since NOTES.md says that an overrun is mailed once.
- **What it did:** Cora got "Job 1 is overrunning, with valves still shut." a second time.

**5. A stale handover gets through if the job has gone away and come back.**
- **Input:** Cora's call to hand job 1 from Tess to Tom, a third technician, is delayed. Meanwhile Tess hands it to Theo, and he hands it back.
- **Right answer:** a refusal. NOTES.md says that a handover "is refused if the job has changed hands since the screen showed it".
- **What it did:** it accepted the call.

### For the owner to decide
Each of these was seen, and may be deliberate.
- **Should someone be able to sign a request that she made?** Tess requests job 1, Sam signs, and she's moved to the control room. She can't sign it while it's hers. But she can hand it to Theo, and then give it the final approval herself.
- **Should a desk hear that a shutoff it signed for is off?** Lia signs for School Lane, and Tess changes the job to Mill Lane. Lia gets no mail, then or when it's withdrawn, so the school goes on preparing to lose its water.
- **Should a crew be warned of an overrun before it sets out?** With job 1 overrunning, Theo's Tannery Row job for 12:00 still says "Approved" at 11:55, though he couldn't close a valve. A fault shows as "Held up" at once.
- **Should more time be stuck behind a refused widening?** Tess's widening includes V10, which Theo then reports. Her request for more time is accepted, but only moves the widening's end, so nobody can sign it. It works if she takes the widening back first.
- **Should a job go to a technician with no supervisor without a warning?** Theo can take it and shut its valves. When it overruns, he can't ask for more time until the admin names one.
- **Is it enough that a phone with no signal warns her afterwards?** README.md names this gap. Even once bug 1 is mended, a phone that hasn't heard of a call-off or a handover says "Close V12" until the approved end.
