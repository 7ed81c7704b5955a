# Notes

## Open questions
2. **Is a lost notice better than a second copy?** The spec says "at most once". So if the relay's last reply is lost, or the program dies at that moment, the notice isn't sent again. The summary tells the installer to call that owner.
3. **Is a day that expects no energy a recovery?** Taken as no, since a dead array meets that target too. It's set aside as dark.
5. **When is a sensor wrong?** The spec only has a threshold for too little light. A log is rejected if its sensor is stuck or reads light at night, and a day with over one and a half times a clear sky's light is set aside. Those limits haven't been tried on real sensors. One that's wrong only by day, with a believable total, still passes: if it reads 40% high, a sound array is short on dull days. One that reads low, as a dirty one does, makes every day cloudy, and the summary says "ok" until the last clear day is `recent_days` old. Comparing neighbouring sites would show both.
7. **Should notices also be recorded outside a site's history?** A history that's restored from a backup made before its notice, or a site that's renamed, gets that notice again. A record by the owner's address would cover a rename, but would confuse two arrays that have one owner.
8. **Should a change to a site have a date?** An old log that's touched, or copied without its time, is judged against the site's present file. If the array has been enlarged since, its owner may get a false notice.

## Rules that must always hold
1. A day whose measured irradiance is below the cloud threshold never counts as a shortfall, or as a clear day.
2. An owner is notified at most once per episode, and again only after the system has recovered on a clear day.
3. An owner whose system falls short on enough recent clear days is told, or else the installer is told why not.
4. A shading table with a fraction outside zero to one is rejected when it's loaded.
5. A day with every hour fully shaded expects zero energy.
6. A log that's damaged or only partly uploaded never counts against a system.
7. The installer's summary has every site in it.
8. An array that stays below `recovery_percent` of what its light should have given gets no second notice, whatever the weather.
9. Loosening the policy never makes a recovery of a day that wasn't one when it was read. README.md gives the limit for older histories.
10. One site's logs and notices never count for another.

## Other rules
- Logs are never moved or changed, and may be deleted once they've been read. Subfolders, hidden files and names that don't end in .csv are ignored, and symbolic links are rejected.
- A log is rejected if an hour is missing or repeated, its date is in the future, it's over 1 MiB, or a reading is impossible: below -50, over 2,000 Wh/m², or over twice the array's rating.
- A log is also rejected if its sensor reads the same, above zero, in all 24 hours, or reads over 25 Wh/m² in an hour of the night. The hour before sunrise's and the one after sunset's don't count as night, so a logger's clock may be an hour out. Cloud is matched to the array's hours by the clock that best fits the day's light.
- A log has to end with a line ending, unless its last row is for an hour of the night.
- A new log for a date replaces the old one, unless it's rejected. Rejected logs, and those of an unknown site, are tried again and listed in each mailed summary until they're mended or removed.
- A day keeps the expectation that it was read with. After correcting a site's file, touch its logs to have them read again. A change of a log's mode or owner doesn't do that. A change of policy applies to past days' verdicts at once.
- A site whose file is rejected gets no notices, and the other sites carry on. A longitude more than four hours from the installer's time zone is rejected as a mistake.
- A site is known by its file's name, so a renamed site has a new history, and its owner may be notified again.
- A damaged history is reported and left alone, and its owner gets no notice until it's restored or removed. That includes one that has no days, has an unknown field, or lacks the day that its notice ended with. One that has lost only its notice, as an old backup has, can't be told from a sound one.
- A day with no log counts neither way. The summary points out a site that has had none for three days.
- The shortfall in a notice is the total over its short days.
- A notice that wasn't sent stays due, unless the system recovers or its days grow too old first. `watch` tries again after 15 minutes. If the relay refused it outright, it's tried again at the site's next log, the next summary or SIGHUP.
- If the relay fails before it has accepted the sender, the other notices wait for the next try. After any later failure they're still tried, and each may take two minutes if the relay stalls.
- The summary goes out at the first chance after its hour, even if that's on the next day, so the very first run sends one. Several that were missed are made up by just one. A crash just after it's sent, or a change of its hour, may repeat it.
- `watch` waits for two seconds of quiet, or a minute at most, so that logs which arrive together are judged together. It exits if the upload folder is removed or moved.
- Only one `watch` or `once` can use a state folder at a time.
