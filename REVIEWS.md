# Reviews
Each review describes the program as it was then. What's still so is in README.md or NOTES.md.

## 2027-01-07, at f1f51e0
Three bugs, none of them in forgetting. Day 9 means nine days before today, and the policy is the default.

### Bugs
**1. Afternoon cloud ends an episode on a morning roof, so one fault gets a second notice.**
- Input: `utc_offset_hours` is 0. The site has latitude 40, longitude 0, tilt 30, azimuth 90 and 4,000 W, with no shade before hour 12 and full shade from then on. In every hour of every day, the array makes 72% of what that hour's light should give. Hours that aren't shown below are zero. Run `once` after each of these:
  1. Log A (slight haze) for 2026-12-27 to 12-31.
  2. Log B (a clear morning and a dull afternoon) for 2027-01-01.
  3. Log A for 2027-01-02 to 01-06.

  | Hour | 7 | 8 | 9 | 10 | 11 | 12 | 13 | 14 | 15 | 16 |
  |-|-|-|-|-|-|-|-|-|-|-|
  | A, energy | 93 | 593 | 904 | 1001 | 936 | 0 | 0 | 0 | 0 | 0 |
  | A, light | 13 | 121 | 251 | 349 | 403 | 405 | 356 | 260 | 132 | 18 |
  | B, energy | 98 | 624 | 953 | 1057 | 989 | 0 | 0 | 0 | 0 | 0 |
  | B, light | 13 | 127 | 264 | 368 | 425 | 278 | 245 | 179 | 92 | 13 |

- Right answer: one notice. SPEC.md allows another "only after the system recovers", and rule 8 says that an array below `recovery_percent` (85) of its light gets none, "whatever the weather". This one never changed, and all of B's cloud came while the roof was shaded.
- What it did: after step 2, `days` marks 01-01 "recovery" (output 72%, light 82%), and the status no longer shows the notice. Step 3 mails the owner again. That follows README.md's formula, which uses the day's total light, so the formula is in question too.
- How often: in a year of random weather, an east roof that's shaded from hour 13 got three notices at a steady 72%, and two at 75%. It got one at 50%, 60% and 66%, and so did unshaded east and south roofs at all five levels.

**2. The installer isn't told why the relay wouldn't take a notice.**
- Input: a notice is due, and the relay answers RCPT with `550 5.1.1 no such user`, `552 5.2.2 mailbox full` or `554 5.7.1 relay access denied`. Or it answers a wrong SMTP_PASSWORD with `535 wrong password`, or doesn't offer STARTTLS under the default `--security`.
- Right answer: the log, and the summary if it can be sent, give the cause. Rule 3 says that the owner is told, "or else the installer is told why not", and each of these needs a different cure.
- What it did: the reason is always "the mail wasn't sent", and the relay's code and words appear nowhere. The first three all log `notice refused subject="nobody@example.com" reason="the mail wasn't sent"`, and the summary says no more. The last two log `notice deferred` with that reason, just as `450 greylisted` does. So a mistake that stops all mail for good, the summary included, reads like a passing delay.

**3. `watch` stops noticing uploads, without a word, if their folder is moved along with its parent.**
- Input: start `watch --uploads srv/up`. Run `mv srv srv.old; mkdir -p srv/up`, and write a log there. Or give it a symbolic link, and point that at another folder.
- Right answer: it exits, as NOTES.md says it does "if the upload folder is removed or moved", or else it reads each log as it arrives.
- What it did: it kept running, and neither read the log nor said anything. With the link, SIGHUP read what was waiting, but the next upload was missed again. So logs are late, and not lost. Moving or removing the folder itself does make it exit.

### For the owner to decide
I saw each of these. All but the last two are in README.md or NOTES.md already.
- **An owner with a dead array isn't told.** After a notice, 24 days of recovery arrive late, as days 69 to 46, with a `keep_days` of 45. Then come 45 days at 0 Wh. There's no notice, and the summary shows the old one. The same happens if the recovery was read in time, but `recovery_percent` was stricter for just the one run that forgot it.
- **A wrong recovery can't be taken back once it's forgotten.** I corrected its log to a short day, and removed `keep_days`. The owner still got a second notice, and `days` shows nothing but short days between the two.
- **A sound array gets a notice** if its logger writes -1 for missing energy, if its sensor reads 40% high on dull days, or if it's enlarged and its old logs are touched.
- **A dead array is "ok"** while a sensor that reads 30% low makes every day cloudy, and its last good day is still recent.
- **A notice is repeated** if its history is restored from an earlier backup. One goes out about snow, if the pause is removed while its days are recent.
- **A former customer's figures stay,** whatever `keep_days` is, once their site's file is removed. Nothing in the summary says so.
- **One run with the clock far ahead forgets all but each site's newest day.** If the logs have been deleted, as NOTES.md allows, recent days are gone for good. I tried this by moving the saved dates back a year.
- **A state folder that's replaced under a running `watch` isn't locked.** After I moved it aside and put a copy in its place, `once` ran beside `watch`.

### What held
- Forgetting: in 60 random histories of 40 runs each, a state folder with a changing `keep_days` gave the same summaries, and the same 215 notices, as one with none. They had late and replaced logs, and a policy that was loosened. `watch` forgot at the summary hour and on SIGHUP. Odd values of `keep_days` were refused, or worked.
- Crashes: 80 pairs of runs, started together and killed at random, repeated no notice and left no forgotten figure.
- Weather: a sound array was short on 1 of 21,960 days of random cloud, over 120 roofs, and got no notice. That day's logger was an hour fast.
- Input: 22 odd or damaged logs, pipes, links and folders in place of logs, odd site and owner names, histories that were out of order or links, the state folder inside the upload folder or the same as the config, and a config folder that was swapped.
- The relay: refusals at the greeting, the recipient, DATA and the last reply, and a last reply of nonsense, each left the notice in the right state.
- Size: a year of 300 sites (109,500 logs) was read in 8 s, and forgotten down to 60 days in 0.3 s.

## 2027-01-07, second review, at edf099d
Two new bugs. The code hasn't changed since the review above, so its three are still open. Day 9 means nine days before today, and the policy is the default.

### Bugs
**1. Morning fog is blamed on a sound array, and its owner gets a notice.**
- Input: `utc_offset_hours` is 0. The site has latitude 40, longitude 0, tilt 30, azimuth 90 and 4,000 W, with no shade before hour 12 and full shade from then on. The logger's clock is right. The fog lets through 40% of the light at first, and has cleared by hour 13. In each hour the array makes all that the light should give. Upload this log for 2027-01-02 to 01-06, with zero in the other hours, and run `once`.

  | Hour | 7 | 8 | 9 | 10 | 11 | 12 | 13 | 14 | 15 | 16 |
  |-|-|-|-|-|-|-|-|-|-|-|
  | Energy | 54 | 349 | 734 | 1038 | 1183 | 0 | 0 | 0 | 0 | 0 |
  | Light | 5 | 51 | 146 | 260 | 365 | 411 | 382 | 283 | 148 | 22 |
  | A clear sky's light on 01-04 (not in the log) | 13 | 127 | 265 | 371 | 429 | 433 | 382 | 283 | 148 | 22 |

- Right answer: five partly cloudy days, and no notice. On 01-04, cloud took 1,858 of the 5,216 Wh expected, so it left 64%, and the array made all of that. README.md sets such a day aside, and SPEC.md says that cloudy days aren't "counted as faults".
- What it did: it logged all five as short, with `cloud_loss_wh=110` for 01-04, and told the owner of a shortfall of 9.3 kWh, or 36%. With the light changed only in hours 12 and 13, to 433 and 344, when the roof is shaded, it logged `cloud_loss_wh=1859` and set the days aside.
- How often: in a year of random fog that cleared around noon, this roof was short on 39 days. With no shade it was short on 10, and an unshaded south roof on none. A west roof that's shaded until noon, with cloud building each afternoon, was short on 41. A notice takes several such days close together: over 44 foggy days, 2 of 200 sound arrays like this one got one, and none did when half the days were clear.

**2. `watch` sends notices under the old config after SIGHUP, so a pause doesn't stop them.**
- Input: start `watch` with a site that has short days 5 to 2. Upload a short day 1. Half a second later, add a pause for days 10 to 0, and send SIGHUP. Or have another site upload a log each second, as on a busy night, and upload day 1 a full 30 seconds *after* the pause and the signal.
- Right answer: no notice, and "notice held: snow". README.md says that `watch` "takes up pauses on SIGHUP", and rule 12 that a paused day never counts against a system. The signal came before the log was read, and in the second case before it existed.
- What it did: both times it logged "notice sent", and only then "reloaded". In the first, `days` then showed all five days as paused, with the last marked "notice, snow".
- A round that has begun isn't stopped either. With 100 notices due about snow, I added the pause and sent SIGHUP after the third, and all 100 went out.

### For the owner to decide
I saw each of these, and the review above lists none of them.
- **A reload that fails is only logged.** After a mistake in a pause and SIGHUP, `watch` keeps the old config, and the owner gets the notice that the pause was meant to hold. The next mailed summary has no problem in it, and lacks a site that was added at the same time.
- **A slow backlog brings a notice about a fault that has cleared.** An inverter uploaded short days 40 to 36, at 2.6 s apart, and then 35 good days. Its owner was told about days 40 to 36. NOTES.md gives the two seconds of quiet, but not this result.
- **A notice that went to the wrong address isn't sent again.** If the relay accepts a mistyped address, correcting it sends nothing, though the fault goes on. `days` shows the new address above "owner notified".
- **A notice doesn't say which array it's about.** An owner with two sites gets two mails that name neither. Nor does "notice sent" in the log.
- **A state folder that's missing is made afresh without a word,** as with a mistyped `--state`. `once` sent the owner a second notice, and exited with 0. `summary` and `days` refuse such a folder.
- **A relay that hangs up before it has read the message costs the notice.** It closed just after its `354`, and the notice was never tried again. The summary does say to call the owner.

### What held
- The relay: a stall at the greeting or the recipient, or an endless greeting, ended after two minutes and left the notice due. A last reply after 140 s, `451` as the last reply, `251`, and a relay without EHLO each got the owner one notice. So did SIGTERM at the greeting, or while the last reply was awaited.
- Writes that fail, tried by a limit on file size: no notice went out unrecorded, and the next run sent it once. A full standard error stopped nothing.
- `watch`: 20,000 files at once, subfolders that came and went, and SIGHUP during a slow upload lost no log.
- Partial logs: none was short, whether cut at any byte or filled with zeros from any hour on.
- Pauses: 200 and 201 days, both end dates, ties, and names that differ by case or are a prefix of another.
- Places: a year at each of seven, from 78° south to 70° north and on both sides of the date line. No sound array was short, and none at half its output was good. The logs used the program's own sky formulas, so this doesn't check those.
- Text: odd addresses, names and dates, file names with line breaks or that aren't UTF-8, repeated JSON fields, shading fractions just out of range, and file times from 1901 to 2446.

Not tried: file permissions, a disk that's really full, and a power cut.
