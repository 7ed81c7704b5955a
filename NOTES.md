# Notes

## Rules that must always hold
Where one of these has a limit, README.md gives it.

1. A day whose measured irradiance is below the cloud threshold never counts as a shortfall, or as a clear day.
2. An array that makes full use of each hour's light is never short, whichever hours the cloud comes in.
3. A log that's damaged or only partly uploaded never counts against a system.
4. A shading table with a fraction outside zero to one is rejected when it's loaded.
5. A day with every hour fully shaded expects zero energy.
6. An owner is notified at most once per episode, and again only after the system has recovered on a clear day. Nothing else ends an episode: no weather while the array stays below `recovery_percent` of what each hour's light should have given, no change to the pauses, and no forgetting. Nor does loosening the policy make a recovery of a day that wasn't one when it was read, even if it's forgotten and read again.
7. An owner whose system falls short on enough recent clear days is told, or else the installer is told why not.
8. A paused day never counts against a system, so adding or lengthening a pause never makes a notice due that wasn't. The summary shows every notice that pauses hold back.
9. After SIGHUP, no notice begins until a reload has succeeded, and no log or due notice is lost by that. While the last reload has failed, every mailed summary says that notices are waiting, and why.
10. Forgetting never takes a recent day or a site's newest, reopens an episode, or changes whether a notice is due. It leaves none of a forgotten day's figures in the state folder.
11. One site's logs and notices never count for another.
12. The installer's summary has every site in it, and `days` shows the verdicts that notices go by.

## Other rules

### Settings and sites
- Settings with `shortfall_percent` above `cloud_percent` are refused, since they would blame haze on the array.
- A `keep_days` of null is the same as none. A pause whose `sites` is null is refused, and isn't taken to cover every site.
- A longitude more than four hours from the installer's time zone has its site rejected as a mistake.
- A site whose file is rejected gets no notices, and the other sites carry on. A pause may still name it.

### Logs
- Logs are never moved or changed, and may be deleted once they've been read, though a forgotten day can then never come back. Subfolders, hidden files and names that don't end in .csv are ignored, and symbolic links are rejected.
- A log is rejected if an hour is missing or repeated, its date is in the future, it's over 1 MiB, or a reading is over 2,000 Wh/m² or over twice the array's rating. It has to end with a line ending, unless its last row is for an hour of the night.
- A log is also rejected if its sensor reads the same, above zero, in all 24 hours, or reads over 25 Wh/m² in an hour of the night. The hour before sunrise's and the one after sunset's don't count as night, so a logger's clock may be an hour out.
- The limits on a sensor haven't been tried on real ones, and one that's wrong only by day, with a believable total, passes. If it reads 40% high, a sound array is short on dull days. If it reads low, as a dirty one does, every day is cloudy, and the summary says "ok" until the last clear day is `recent_days` old.
- A new log for a date replaces the old one, unless it's rejected. Rejected logs, and those of an unknown site, are tried again and listed in each mailed summary until they're mended or removed, or until a loaded site's are `keep_days` old.
- A day keeps the expectation that it was read with. After correcting a site's file, touch its logs to have them read again. A change of a log's mode or owner doesn't do that. A log that's touched, copied without its time, or read again after its day was forgotten, is judged against the site's present file, so if the array has been enlarged since, its owner may get a false notice.
- A day is logged as it's read, with the verdict that it has then, and not again when the pauses change. Its `cloud_loss_wh` is the most that cloud took under any possible clock.
- A day with no log counts neither way.

### Notices
- The shortfall in a notice is the total over its short days.
- A notice is about one site, but doesn't say which, and nor does "notice sent" in the log. So an owner with two sites may get two notices that name neither.
- A notice that wasn't sent stays due, unless a good day comes, a pause sets its days aside or they grow too old first. `watch` tries again after 15 minutes. If the relay refused it outright, it's tried again at the site's next log, the next summary or SIGHUP.
- If the relay fails before it has accepted the sender, the other notices wait for the next try. After any later failure they're still tried, and each may take two minutes if the relay stalls.
- A notice isn't sent again if the relay's last reply is lost, if the program dies at that moment, or if the relay hangs up after it has asked for the message, even without reading it. The summary tells the installer to call that owner. The cause is in the log, and only in the summary if that's mailed in the same round.
- A notice that the relay accepted for a wrong address isn't sent again when the address is corrected. `days` then shows the new address, and "owner notified".

### The summary
- It goes out at the first chance after its hour, even if that's on the next day, so the very first run sends one. Several that were missed are made up by just one. A crash just after it's sent, or a change of its hour, may repeat it.
- A site whose only recent days are paused gets "no recent clear day", and is one to look at. So is a new site whose logs are all `keep_days` old, which gets "no logs yet".
- It says "paused through" even for a site whose file is rejected, or whose history is damaged.

### The state folder
- Only one `watch` or `once` can use a state folder at a time.
- `once` and `watch` make a missing state folder afresh without a word, so a mistyped `--state` has owners notified again. `summary` and `days` refuse a missing one.
- A site is known by its file's name, and its history is the only record of its notice. So its owner may be notified again if it's renamed, or if its history is restored from a backup that was made before the notice.
- A damaged history is reported and left alone, and its owner gets no notice until it's restored or removed. That includes one that has no days, has an unknown field, or lacks the day that its notice ended with and doesn't say that it was forgotten. One that has lost only its notice, as an old backup has, can't be told from a sound one.

### Forgetting
- A site whose days can't be forgotten, as on a full disk or with a damaged history, is a problem, and `watch` tries again after 15 minutes. It forgets days whenever it looks at the whole upload folder, as it does then.
- With `keep_days`, the hidden files that a crash leaves in the state folder are removed, whichever site they're for, since they may hold figures.
- A log that's too old when it arrives ends no episode, and nor does a recovery that a stricter policy had undone in the run that forgot it. If that was the only recovery, the summary still shows the notice, and the owner isn't told of a later fault.
- A wrong recovery can't be taken back once it's forgotten, even by correcting its log, so its owner may get a second notice.
- One run with the server's clock far ahead forgets all but each site's newest day.
- Nothing in the summary says that a former customer's figures are still in the state folder.

### `watch`
- It waits for two seconds of quiet, or a minute at most, so that logs which arrive together are judged together. It does so after SIGHUP, and before a summary or a retry, too. A backlog that arrives more slowly is judged in parts, so it may bring a notice about a fault that has cleared.
- It exits if the upload folder itself is removed or moved. It doesn't if a folder above it is moved, or a link to it is repointed. It then misses uploads, without a word, until it next looks at the whole folder, so restart it.
- If SIGHUP comes during a round, that round's summary waits for the reload too.
- A failed reload is only tried again at the next SIGHUP. `summary` and `days` read the config for themselves, so they don't know of it.
