# Reviews

## 2027-01-08, at 20bb5cb

Five bugs, all in what people are shown or told. The first could get a valve shut with no record, and the last three are small. Nothing that was tried lost data, let an outsider in, or left a street dry outside every job's footprint.

Tess and Theo are technicians, Sam supervises both, Lia is customer liaison, and Cora is the control room. Unless it says otherwise, job 1 is Tess's, for V9, V12 and V14 (Mill Lane), approved for 09:00 to 11:00.

### What was tried
- **The built server:** six callers at once made about 170,000 calls on 847 jobs, with overruns, faults, widenings and handovers. A separate model of the mains checked who was dry and who had to sign, and always agreed. No call got a 5xx. After `kill -9`, every job read the same, and no mail was sent again.
- **Odd calls:** a visitor, a newcomer, a repeated request, extreme job numbers and dates, all 19 valves, and a note of 500 emoji.
- **Size:** with 2,000 approved jobs and 3,000 waiting, listing them takes 1.5 s, and a closure 24 ms.
- **The page,** in scenes, some of them in Chromium: Back, reloads, lost replies, no signal, changes of role, the hour that the clocks skip, and a 360-pixel screen with 15 technicians.
- **Not tried:** a real phone, a real mail relay, a damaged data file, or the page with thousands of jobs.

### Bugs

**1. Back brings "Close V12" back after her phone has heard that the job isn't hers, or has ended.**
- **Input:** Tess shuts V9, presses "I'm at V12", and then "Job 1". Cora hands the job to Theo, who reports V12 faulty. Tess's page shows "Theo", "Held up" and "V12 is faulty". Her signal goes, and she presses Back.
- **Right answer:** no step. Only a job's technician is told to close a valve, and never a faulty one (rules 1 and 16). README.md excuses a phone that hasn't heard, but this one had.
- **What it did:** "Close V12", "13 turns clockwise, slowly", above a notice that the page couldn't be brought up to date. If she obeys, V12 is shut in the ground and recorded open, and she's only warned once her signal is back.
- It does the same after a handover alone, and after Cora has called her off, recorded both valves open and finished the job, which Tess's page showed as "Finished". The instruction was still there ten minutes later. It happened after four minutes on the job's page, but not after six, nor when she made the handover herself.

**2. A crew that cuts off a school with freed valves is told that nobody loses water, and so are its reviewers.**
- **Input:** job 1 is for V4, V7 and V9 (School Lane). Tess shuts all three, and reopens V9 and V7, so the school has water again. Theo asks for V7 and V9 from 09:00 to 13:00. Sam and Cora sign, and he shuts both.
- **Right answer:** NOTES.md allows the job, since School Lane is signed for until 11:00. But no screen should say that it has water. With V4 still shut, his valves cut off 7 properties, including St Anne's Primary, and a hydrant.
- **What it did:** the page that Sam signs on says "Closing V7 and V9 cuts off: Nobody. Water still reaches every street by another way." Theo's street screen then says "0 properties without water", while Today says that 7 properties and a hydrant are dry.

**3. A job that an overrun stops part way isn't shown as held up.**
- **Input:** Tess shuts all three, and reopens V14 and V12. Theo's job 2, for V12 and V14 from 09:00 to 13:00, is approved, and he shuts V12. At 11:05 she still has V9 shut, and Cora opens job 2.
- **Right answer:** "Held up", and why. NOTES.md says that approved work that would clash with an overrun is held up. That's what shows if he hasn't begun, or if a fault stops him part way.
- **What it did:** "Closing valves" and "Shut now: V12.", with no word that he's waiting. His street screen does say "Leave V14 as it is", and names job 1.

**4. An overrun can be mailed twice.**
- **Input:** Tess still has all three shut at 11:05, and Cora has been mailed. The admin disables Cora, Tess reopens V14, and the admin enables Cora again.
- **Right answer:** one mail, since NOTES.md says that an overrun is mailed once.
- **What it did:** Cora got "Job 1 is overrunning, with valves still shut." a second time.

**5. A stale handover gets through if the job has gone away and come back.**
- **Input:** Cora's call to hand job 1 from Tess to Tom, a third technician, is delayed. Meanwhile Tess hands it to Theo, and he hands it back.
- **Right answer:** a refusal. NOTES.md says that a handover "is refused if the job has changed hands since the screen showed it".
- **What it did:** it accepted the call.

### For the owner to decide
Each of these was seen, and may be deliberate.
- **Should someone be able to sign a request that she made?** Tess requests job 1, Sam signs, and she's moved to the control room. She can't sign it while it's hers. But she can hand it to Theo, and then give it the final approval herself.
- **Should a desk hear that a shutoff it signed for is off?** Lia signs for School Lane, and Tess changes the job to Mill Lane. Lia gets no mail, then or when it's withdrawn, so the school goes on preparing to lose its water.
- **Should a crew be warned of an overrun before it sets out?** With job 1 overrunning, Theo's Tannery Row job for 12:00 still says "Approved" at 11:55, though he couldn't close a valve. A fault shows as "Held up" at once.
- **Should more time be stuck behind a refused widening?** Tess's widening includes V10, which Theo then reports. Her request for more time is accepted, but only moves the widening's end, so nobody can sign it. It works if she takes the widening back first.
- **Should a job go to a technician with no supervisor without a warning?** Theo can take it and shut its valves. When it overruns, he can't ask for more time until the admin names one.
- **Is it enough that a phone with no signal warns her afterwards?** README.md names this gap. Even once bug 1 is mended, a phone that hasn't heard of a call-off or a handover says "Close V12" until the approved end.

## 2027-01-08, a second look, at 1d0f9f5

Seven more bugs, numbered on from those above, which are still open. The first two tell people something false that they might act on, the next two can cost a crew its approval or its extra time, and the last three are small. None of them records a valve wrongly, or gets past a signature or the clash check. The people and job 1 are as above.

### What was tried
- **Mail,** from the built server to an SMTP relay on the loopback address: outages, one mailbox that's full or unknown, and names with line breaks and emoji. A bad mailbox didn't hold up anyone else's mail.
- **The data folder:** each file cut short, altered and removed, a missing folder, and a second server on the same one. If the journal is altered or missing, or cut short after a clean stop, the server won't start. Cut short after a crash, it starts without the lost closures, and says so only in its log.
- **An upgrade** from 6c14a5c, with jobs in review, half closed, withdrawn and called off. They read correctly, the open ones could be handed over, and an overrun that began while the server was down was mailed once.
- **Accounts:** two admins demoting or disabling each other at once, and inviting an address that's taken.
- **The page in Chromium:** dates and times typed key by key, double taps on the sheets and dialogs, dark mode, and a phone on its side. With 4,100 waiting requests, the slowest screen opens in under 2 s, or 8 s with the CPU slowed four times.
- **The page in scenes:** one footprint inside another, screens left open as a time passes, two devices, a ten-minute outage, and sending again after a lost reply.
- **Not tried:** a real phone, a relay with TLS or a login, a full disk, or a release with its backups.

### Bugs

**6. A job says that the water is back on while its street is still dry.**
- **Input:** job 1 is for V18 (Meadow Walk, with its nursery). Theo's job 2 is for V14 and V15 (the whole south bank) from 09:00 to 15:00. Both are approved, and both crews shut their valves. Tess reopens V18.
- **Right answer:** her valve is open, but Meadow Walk has no water until job 2 reopens, and no screen should say that it has.
- **What it did:** her street screen said "The water is back on". Lia's Today said "Job 1: Meadow Walk", "Water back on", beside "Properties dry 53", which includes it. The job's page showed the same status above "1 school: Meadow Nursery". Either of them could tell the nursery so, hours early.

**7. After a mail outage, the last mail says "approved" of a job that's been withdrawn.**
- **Input:** the relay stops accepting mail. Cora approves job 1, and withdraws it 20 seconds later. About 20 seconds after that, the relay is back.
- **Right answer:** Tess's latest mail about the job is true, since the mail is there for when she isn't watching the page.
- **What it did:** she got "Job 1 has been withdrawn.", and 14 seconds later "Job 1 is approved." They came in that order in 6 of 10 runs with outages of 9 to 67 seconds. In another run, "is approved" came after "has been sent back".

**8. Once a job overruns, another job's reviewers can't see its request for more time.**
- **Input:** Tess has shut only V9, and asks for time until 13:00. Theo asks for V11, V13 and V15 (Tannery Row) from 12:00 to 14:00. Cora opens job 2 after 11:00.
- **Right answer:** Tess's request, and that the two clash. SPEC.md has reviewers see other crews' plans. At 10:58 the page shows it, with "Only one of the two can be approved" and the 53 properties at risk.
- **What it did:** at 11:02 that had become "Tess · V9 · Mon 1 Mar, 09:00 to 11:00", with no warning. When Cora approved job 2, Tess's request was refused, leaving her with V9 shut and no more time. Job 1's own page did show the warning.

**9. A Change screen that was left open undoes a later change, and drops its approval.**
- **Input:** job 1 is waiting, and Tess has Change open on her phone, untouched. On a laptop she moves it to 14:00 to 16:00, and it's approved. Back on the phone, which has a signal throughout, she types a note and sends it.
- **Right answer:** the phone shows the job as it now is, at least once it has refused her. Changing only the note keeps the signatures.
- **What it did:** it said "That wasn't saved, because this has changed since you opened it. Please check it and try again." But it still showed 09:00 to 11:00, with no sign of the new time or the approval. Her second press put the job back to 09:00, and "Awaiting approval". It does the same with a change of valves, which was seen in Chromium too.

**10. The street screen calls a valve "open" when another job has it recorded shut.**
- **Input:** Tess still has all three shut at 11:05. Theo's job 2, for V4, V7 and V9 from 11:00, is approved, and he opens its street screen.
- **Right answer:** V9 is shut, as the record has it.
- **What it did:** "V4 open", "V7 open", "V9 open", above the notice that another crew still has valves shut. Likewise, once Theo has shut V12 and V14 after Tess freed them, hers says "V12 open" and "V14 open".

**11. Near the 24-hour limit, a waiting request for more time vanishes from the street screen.**
- **Input:** job 1 is approved from 09:00 until 08:00 the next day, and all three are shut. At 08:05 Tess asks for time until 09:00, and nobody has answered by 08:32.
- **Right answer:** "Asked for until 09:00. Not approved yet.", as it said at first.
- **What it did:** that line and "Ask for more time" had both gone, with no reason given.

**12. The job log's search doesn't find the start that a row shows.**
- **Input:** the log has jobs starting "Mon 1 Mar, 10:00" and "Tue 2 Mar, 09:00". Search for "Tue", "09:00" or "2 Mar".
- **Right answer:** the second job alone.
- **What it did:** "Tue" and "09:00" found nothing, and "2 Mar" found both.

### For the owner to decide
Each of these was seen, and may be deliberate.
- **After a handover, who has to be told to stop?** Tess loses her signal at "Close V12". Cora hands the job to Theo and calls it off. To record V12 open, she's asked only to confirm that "Theo has been told to stop", though it's Tess's phone that still says "Close V12". Theo is offered "V12 is open" with one press. Neither's street screen mentions Tess.
- **Should an overrun's page say whom it's holding up?** At 11:05, with Theo's 11:00 job waiting for V9, job 1's page says "Other crews at that time: Nobody else has work planned."
- **How should two technicians with one name be told apart?** "Hand over" offers two buttons that both say "Theo". The admin can't rename either once they've accepted their invitation.

## Since those reviews
Bugs 1, 2, 6 and 7 are fixed, and the others are open. The owner has had a handover name whoever was sent to a valve, and refuse a technician with no supervisor. The other questions above are settled as built.
