# Notes

## Rules that must always hold
1. A day whose measured irradiance is below the cloud threshold never counts as a shortfall, or as a clear day.
2. An owner is notified at most once per episode, and again only after the system has recovered on a clear day.
3. An owner whose system falls short on enough recent clear days is told, or else the installer is told why not.
4. A shading table with a fraction outside zero to one is rejected when it's loaded.
5. A day with every hour fully shaded expects zero energy.
6. A log that's damaged or only partly uploaded never counts against a system.
7. The installer's summary has every site in it.
8. An array that stays below `recovery_percent` of what its light should have given gets no second notice, whatever the weather.
9. Loosening the policy never makes a recovery of a day that wasn't one when it was read. README.md gives the limit for older histories.
10. One site's logs and notices never count for another.
11. Adding or lengthening a pause never makes a notice due that wasn't, and no change to the pauses brings a second notice in one episode.
12. A paused day never counts against a system, and the summary shows every notice that pauses hold back.
13. `days` shows the verdicts that notices go by.

## Other rules
- Logs are never moved or changed, and may be deleted once they've been read. Subfolders, hidden files and names that don't end in .csv are ignored, and symbolic links are rejected.
- A log is rejected if an hour is missing or repeated, its date is in the future, it's over 1 MiB, or a reading is impossible: below -50, over 2,000 Wh/m², or over twice the array's rating.
- A log is also rejected if its sensor reads the same, above zero, in all 24 hours, or reads over 25 Wh/m² in an hour of the night. The hour before sunrise's and the one after sunset's don't count as night, so a logger's clock may be an hour out. Cloud is matched to the array's hours by the clock that best fits the day's light.
- The limits on a sensor haven't been tried on real ones, and one that's wrong only by day, with a believable total, passes. If it reads 40% high, a sound array is short on dull days. If it reads low, as a dirty one does, every day is cloudy, and the summary says "ok" until the last clear day is `recent_days` old.
- A log has to end with a line ending, unless its last row is for an hour of the night.
- A new log for a date replaces the old one, unless it's rejected. Rejected logs, and those of an unknown site, are tried again and listed in each mailed summary until they're mended or removed.
- A day keeps the expectation that it was read with. After correcting a site's file, touch its logs to have them read again. A change of a log's mode or owner doesn't do that. A log that's touched, or copied without its time, is judged against the site's present file, so if the array has been enlarged since, its owner may get a false notice.
- Settings with `shortfall_percent` above `cloud_percent` are refused, since they would blame haze on the array.
- A dark day is never a recovery, since a dead array meets its target too.
- A site whose file is rejected gets no notices, and the other sites carry on. A longitude more than four hours from the installer's time zone is rejected as a mistake.
- A site is known by its file's name, and its history is the only record of its notice. So its owner may be notified again if it's renamed, or if its history is restored from a backup that was made before the notice.
- A damaged history is reported and left alone, and its owner gets no notice until it's restored or removed. That includes one that has no days, has an unknown field, or lacks the day that its notice ended with. One that has lost only its notice, as an old backup has, can't be told from a sound one.
- A day with no log counts neither way. The summary points out a site that has had none for three days.
- The shortfall in a notice is the total over its short days.
- A pause whose `sites` is null is refused, like one whose list is empty, and isn't taken to cover every site.
- A site whose file is rejected is still a site that a pause may name. The summary says "paused through" for it too, and for one whose history is damaged.
- Paused days aren't clear days, so a site that has no others gets "no recent clear day", and is one to look at.
- A day is logged with the verdict that it had when it was read. It isn't logged again when the pauses change.
- A notice that wasn't sent stays due, unless a good day comes, a pause sets its days aside or they grow too old first. `watch` tries again after 15 minutes. If the relay refused it outright, it's tried again at the site's next log, the next summary or SIGHUP.
- If the relay's last reply to a notice is lost, or the program dies at that moment, the notice isn't sent again. The summary tells the installer to call that owner.
- If the relay fails before it has accepted the sender, the other notices wait for the next try. After any later failure they're still tried, and each may take two minutes if the relay stalls.
- The summary goes out at the first chance after its hour, even if that's on the next day, so the very first run sends one. Several that were missed are made up by just one. A crash just after it's sent, or a change of its hour, may repeat it.
- `watch` waits for two seconds of quiet, or a minute at most, so that logs which arrive together are judged together. It exits if the upload folder is removed or moved.
- Only one `watch` or `once` can use a state folder at a time.
