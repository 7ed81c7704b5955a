# Notes

## Open questions
None.

## Rules that must always hold
1. A day whose measured irradiance is below the cloud threshold never counts as a shortfall, or as a clear day.
2. An owner is notified at most once per episode, and again only after the system has recovered on a clear day.
3. An owner whose system falls short on enough recent clear days is told, or else the installer is told why not.
4. A shading table with a fraction outside zero to one is rejected when it's loaded.
5. A day with every hour fully shaded expects zero energy.
6. A log that's damaged or only partly uploaded never counts against a system.
7. The installer's summary has every site in it.
8. An array that stays below `recovery_percent` of what each hour's light should have given gets no second notice, whatever the weather, within the limit that README.md gives.
9. Loosening the policy never makes a recovery of a day that wasn't one when it was read, even if it's forgotten and read again. README.md gives the limit for older histories.
10. One site's logs and notices never count for another.
11. Adding or lengthening a pause never makes a notice due that wasn't, and no change to the pauses brings a second notice in one episode.
12. A paused day never counts against a system, and the summary shows every notice that pauses hold back.
13. `days` shows the verdicts that notices go by.
14. A recent day is never forgotten, and nor is a site's newest.
15. Once a day is forgotten, none of its figures is left in the state folder.
16. Forgetting days never ends an episode or reopens one, and never changes whether a notice is due.
17. An array that makes full use of each hour's light is never short, whichever hours the cloud comes in, within the limit that README.md gives.
18. After SIGHUP, no notice begins under the old config, and no log or due notice is lost by that.
19. Until a failed reload is followed by a sound one, no notice is sent, and every mailed summary says so and why.

## Other rules
- Logs are never moved or changed, and may be deleted once they've been read, though a forgotten day can then never come back. Subfolders, hidden files and names that don't end in .csv are ignored, and symbolic links are rejected.
- A log is rejected if an hour is missing or repeated, its date is in the future, it's over 1 MiB, or a reading is impossible: below -50, over 2,000 Wh/m², or over twice the array's rating.
- A log is also rejected if its sensor reads the same, above zero, in all 24 hours, or reads over 25 Wh/m² in an hour of the night. The hour before sunrise's and the one after sunset's don't count as night, so a logger's clock may be an hour out.
- The limits on a sensor haven't been tried on real ones, and one that's wrong only by day, with a believable total, passes. If it reads 40% high, a sound array is short on dull days. If it reads low, as a dirty one does, every day is cloudy, and the summary says "ok" until the last clear day is `recent_days` old.
- A log has to end with a line ending, unless its last row is for an hour of the night.
- A new log for a date replaces the old one, unless it's rejected. Rejected logs, and those of an unknown site, are tried again and listed in each mailed summary until they're mended or removed, or until a loaded site's are `keep_days` old.
- A day keeps the expectation that it was read with. After correcting a site's file, touch its logs to have them read again. A change of a log's mode or owner doesn't do that. A log that's touched, copied without its time, or read again after its day was forgotten, is judged against the site's present file, so if the array has been enlarged since, its owner may get a false notice.
- Settings with `shortfall_percent` above `cloud_percent` are refused, since they would blame haze on the array.
- A dark day is never a recovery, since a dead array meets its target too.
- A site whose file is rejected gets no notices, and the other sites carry on. A longitude more than four hours from the installer's time zone is rejected as a mistake.
- A site is known by its file's name, and its history is the only record of its notice. So its owner may be notified again if it's renamed, or if its history is restored from a backup that was made before the notice.
- A damaged history is reported and left alone, and its owner gets no notice until it's restored or removed. That includes one that has no days, has an unknown field, or lacks the day that its notice ended with and doesn't say that it was forgotten. One that has lost only its notice, as an old backup has, can't be told from a sound one.
- A day with no log counts neither way. The summary points out a site that has had none for three days.
- The shortfall in a notice is the total over its short days.
- A pause whose `sites` is null is refused, like one whose list is empty, and isn't taken to cover every site.
- A site whose file is rejected is still a site that a pause may name. The summary says "paused through" for it too, and for one whose history is damaged.
- Paused days aren't clear days, so a site that has no others gets "no recent clear day", and is one to look at.
- A day's `cloud_loss_wh`, as it's logged, is the most that cloud took under any possible clock.
- A day is logged with the verdict that it had when it was read. It isn't logged again when the pauses change.
- A `keep_days` of null is the same as none.
- `watch` also forgets days whenever else it looks at the whole upload folder, as when it tries something again. A site whose days can't be forgotten, as on a full disk or with a damaged history, is a problem, and is tried again after 15 minutes.
- With `keep_days`, the hidden files that a crash leaves in the state folder are removed, whichever site they're for, since they may hold figures.
- No later policy reaches a forgotten day, so rule 8 goes by the policy that was in force when it was forgotten.
- A log that's too old when it arrives ends no episode. If it was the only recovery, the summary still shows the notice, and the owner isn't told of a later fault.
- A new site whose logs are all `keep_days` old has "no logs yet".
- A notice that wasn't sent stays due, unless a good day comes, a pause sets its days aside or they grow too old first. `watch` tries again after 15 minutes. If the relay refused it outright, it's tried again at the site's next log, the next summary or SIGHUP.
- If the relay's last reply to a notice is lost, or the program dies at that moment, the notice isn't sent again. The summary tells the installer to call that owner. The cause is in the log, and only in the summary if that's mailed in the same round.
- That's also so if the relay hangs up after it has asked for the message, even if it never read it.
- A notice that the relay accepted for a wrong address isn't sent again when the address is corrected.
- A notice doesn't say which array it's about, and nor does "notice sent" in the log.
- If the relay fails before it has accepted the sender, the other notices wait for the next try. After any later failure they're still tried, and each may take two minutes if the relay stalls.
- The summary goes out at the first chance after its hour, even if that's on the next day, so the very first run sends one. Several that were missed are made up by just one. A crash just after it's sent, or a change of its hour, may repeat it.
- `watch` waits for two seconds of quiet, or a minute at most, so that logs which arrive together are judged together. It does so after SIGHUP, and before a summary or a retry, too. A backlog that arrives more slowly is judged in parts, so it may bring a notice about a fault that has cleared.
- `watch` exits if the upload folder itself is removed or moved. It doesn't if a folder above it is moved, or a link to it is repointed. It then misses uploads, without a word, until it next looks at the whole folder, so restart it.
- If SIGHUP comes during a round, that round's summary waits for the reload too.
- A failed reload is only tried again at the next SIGHUP. `summary` and `days` read the config for themselves, so they don't know of it.
- `once` and `watch` make a missing state folder afresh without a word, so a mistyped `--state` has owners notified again.
- Only one `watch` or `once` can use a state folder at a time.
