# Reviews

## 2027-01-08, at 6f0178e (after MOVE)
**No bug was found.**

### What was tried, on the built server
- 2,400 random applicants and 7,200 MOVEs, against a separate brute-force model, over 60 kills and changes of rules. Every verdict, alternative, count of missing grades, refusal and course list agreed.
- 64 clerks racing MOVEs for limited places, through 24 kills and shutdowns. Of 188,000 accepted MOVEs none was lost or half done, and no course was over its places at a restart. 2,000 clerks at once were all answered.
- A register of 100,000, with ADMIT, MOVE and WITHDRAW at the limit. NEAREST for ten sittings and 300 courses took at most 1.2 s.
- The folder reached through a link, shared with other files, or removed or swapped while in use. Its files cut short, damaged, overwritten or unable to grow. Only item 3 below came of it.
- Rules files that were cut short, doubled or misspelt, or had repeated keys, nulls, huge numbers or Yorùbá names.
- Odd, long and unfinished lines, the server's replies sent back to it, and a browser's requests with URLs of up to 2 MB.

### For the owner to decide
Each of these was seen, and could hurt someone, though it breaks no rule.
1. **A number that's written another way counts as a different one.** With ADA admitted on `WAEC 2024 4250101001`, others were admitted on `4250101/001` and on `04250101001`, with no SITTING-TAKEN. Likewise `AD-A` is a second applicant. Should slashes, hyphens or leading zeros be ignored?
2. **May a MOVE go to a full course?** It gets `ERR FULL`, which the ticket doesn't list, and NOTES.md asks about. So two applicants can't swap between two full courses by MOVE. One has to be withdrawn first, with the risk that MOVE was meant to remove.
3. **A register that's cut short after a kill starts as if it were whole.** After 40 ADMITs and a kill, `state.1` was cut halfway through its data, as a broken copy might leave it. The server started with 18 admissions, and logged only that it had removed 170 bytes. Cut at the end of a line, it started with 19 and logged nothing about it. After a clean stop, it refuses such a folder. This is the store library's way of starting, but README.md says nothing of backups, or of how to copy the folder.
4. **MOVE ignores a correction that the clerk has just confirmed,** as the ticket says. After `RECALL Q`, changing PHYSICS from C6 to F9 and confirming, `MOVE Q MEDICINE MICROBIOLOGY` was accepted on the C6. Only WITHDRAW and ADMIT can correct a saved grade.
5. **MOVE's NOT-QUALIFIED says "send CHECK", which checks whoever is on the connection.** `MOVE ADA MEDICINE LAW` was refused, and `CHECK LAW` then gave `OK QUALIFIED L LAW`. README.md says to RECALL first, but the reply doesn't.
6. **A sitting in the future can win a place.** `SITTING WAEC 9999 1` was admitted to MEDICINE. A mistyped year also makes it a different sitting, as in item 1.
7. **CHECK and NEAREST can make a course look nearer than it is.** With four of Medicine's five subjects, NEAREST says `SHORT MEDICINE BY 1`, though all five have to be sat again. Only RESIT says so, and only README.md warns of it.

These were seen too, and the owner has already accepted or been warned of them.
- After `APLICANT BAYO`, Bayo's sitting went to ADA, who was admitted on it. Bayo then got SITTING-TAKEN.
- There's no sign-in, so any connection can move or withdraw anyone, and a withdrawal removes the grades for good.
