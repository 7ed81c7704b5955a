# Solar notices
This program is for an installer who looks after rooftop solar arrays, and it tells a household when its array has stopped producing what it should.

Each inverter uploads a daily log to a folder on the installer's Linux server. The program compares each day with what that array should produce under a clear sky, given its tilt, orientation and shading, and it sets cloudy days aside. When an array falls short on enough recent clear days, its owner gets one email, called a *notice*, with the shortfall, the days counted and a number to call. The installer gets a daily summary of every site.

## Try it
The example has two sites, and needs Python 3 but no mail relay. Build the program with `stet build`, and then run these from the project's top folder:

    python3 example/upload_week.py tmp/example/uploads
    python3 example/print_mail.py tmp/main once --config example/config --uploads tmp/example/uploads --state tmp/example/state
    tmp/main days elm-12 --config example/config --state tmp/example/state

The first command writes logs for the past seven days, in which the array at elm-12 drops to half its output. The second runs `once`, which is the program's main job, against a stand-in relay that prints each mail. The fifth short day makes a notice due, so you'll see this, with your own dates and slightly different figures, and then the installer's summary:

    From: Peak Solar <office@peak.example>
    To: Ann Reyes <ann@example.com>
    Subject: Your solar system is producing less than expected

    Dear Ann Reyes,

    Your solar system produced less than it should have on 5 of the last
    6 clear days. Altogether it fell short by 53.9 kWh,
    which is 50% of the 107.6 kWh that we expected on those days.

    Clear day   Produced  Expected
    2026-12-31  20.9 kWh  21.4 kWh  normal
    2027-01-01  10.8 kWh  21.5 kWh  short
    2027-01-02  10.8 kWh  21.5 kWh  short
    2027-01-04  10.8 kWh  21.5 kWh  short
    2027-01-05  10.8 kWh  21.6 kWh  short
    2027-01-06  10.8 kWh  21.6 kWh  short

    Cloudy days aren't counted, and we allow for the usual shade on your roof.

    Please call us on 555-0100, so that we can find the cause.

    Peak Solar

The third command shows how each day was judged, including the cloudy one that the notice left out:

    Owner: Ann Reyes
    Email: ann@example.com
    Status: owner notified on 2027-01-07

    Date        Produced  Expected  Output  Light  Verdict
    2026-12-31  20.9 kWh  21.4 kWh     97%   102%  good     counted
    2027-01-01  10.8 kWh  21.5 kWh     50%   102%  short    counted
    2027-01-02  10.8 kWh  21.5 kWh     50%   102%  short    counted
    2027-01-03   3.2 kWh  21.5 kWh     15%    30%  cloudy
    2027-01-04  10.8 kWh  21.5 kWh     50%   101%  short    counted
    2027-01-05  10.8 kWh  21.6 kWh     50%   101%  short    counted
    2027-01-06  10.8 kWh  21.6 kWh     50%   101%  short    counted, notice
    2027-01-07                                     no log

If you run `once` again, it sends no notice, since Ann has been told. Remove tmp/example to start afresh.

Without a relay that answers at `--relay`, `once` still reads the logs, but it logs "notice deferred" and exits with 1. The `summary` command then says "notice due, but not sent yet", and the next run tries again.

## Running it for real
Build it with `stet release -o out/solar-notices`, and ship the whole of out/. Copy example/config, and put in your own [settings and a file for each site](#its-files). Then have it check them, and leave it watching the upload folder:

    out/solar-notices check --config CONFIG
    out/solar-notices watch --config CONFIG --uploads UPLOADS --state STATE --relay HOST:PORT

Keep the state folder, since it's the only record of who has been notified.

| Command | What it does |
|-|-|
| `watch` | It keeps running, and reads each log as it arrives. SIGHUP reloads the config, and SIGTERM stops it. |
| `once` | It reads the new logs, forgets old days, sends the mail that's due and exits, as from cron. It takes the same options as `watch`. |
| `summary` | It prints the summary. It takes `--config` and `--state`, and can run beside `watch`. |
| `days SITE` | It prints one site's days. It takes the options of `summary` and `--from DATE`, changes nothing, and can run beside `watch`. |
| `check` | It says whether the settings and every site can be loaded, and reports any name in a pause that isn't a site's. |

## What's proved, and what's only tested
These are the main rules that the compiler proves, for every input:
- A cloudy day never counts against an array, and a fully shaded day expects no energy.
- A notice is only sent when enough recent clear days are short, and only after it has been recorded. It's addressed to that site's owner alone.
- Once a notice is recorded, no other is due until the array has recovered on a clear day.
- Pausing a site never makes a notice due, and forgetting old days never changes whether one is.
- The summary's table has a line for every site that was found.

Other parts are only tested. They include how much light a clear sky gives, which logs are accepted, how cloud is weighed hour by hour, the wording and figures of the mail, watching the folder, and that no notice is repeated after a crash. The model hasn't been tried against real arrays or sensors. [The last section](#the-proofs-in-detail) lists all that's proved, and says where each proof stops.

That's all that you need to start. What follows is the detail, and NOTES.md has the smaller rules and limits.

## Its files
All dates and hours are in local standard time, all year round.

**settings.json** has the installer's `company`, `email`, `phone` and `utc_offset_hours`. It may also have a `summary_hour` (7 by default), a [`policy`](#how-a-day-is-judged), [`pauses`](#pauses) and [`keep_days`](#forgetting-old-days).

**sites/SITE.json** has the `owner`, their `email`, `latitude`, `longitude` (west is negative), `tilt`, `azimuth` (180 is south), `peak_watts` and `shading`. It may have `losses_percent` (20 by default), for heat, dirt, wiring and the inverter. `shading` has one row, or one for each month, of 24 fractions. The first is for the hour from midnight, and 1 is full shade.

**A log** is named SITE_YYYY-MM-DD.csv, and has one row for each hour from 0 to 23. The irradiance comes from a level, unshaded sensor.

    hour,energy_wh,irradiance_wh_m2
    0,0,0
    …
    12,1483,983

A reading below -50, in either column, is taken for a logger's code for a missing reading, such as -99, and the log is rejected. One from -50 to 0 counts as zero. So a code in that range, such as -1, can't be told from a real reading, and the array may be blamed for those hours.

## How a day is judged
The `policy` in the settings may have any of these fields:

| Field | Default | Meaning |
|-|-|-|
| `cloud_percent` | 80 | A day is *cloudy* if the sensor measured less than this share of a clear sky's light |
| `dark_below_wh` | 100 | Otherwise it's *dark*, and also set aside, if it expects less energy than this |
| `shortfall_percent` | 70 | Any other day is clear, unless it's set aside as described below. It's *short* below this share of its expected energy, or else *good* |
| `recovery_percent` | 85 | A good day is a *recovery* if it produced at least this share of what its measured light should have given, as described below. `shortfall_percent` is used instead if it's higher |
| `short_days`, `clear_days` | 5, 7 | A notice takes 5 short days among the latest 7 clear ones, including the very latest |
| `recent_days` | 45 | Days this old or older don't count |

A day that's neither cloudy nor dark, but has over one and a half times a clear sky's light, is *too bright*. It's set aside too, and the summary points out the sensor if that's the site's latest day.

### Cloud and clocks
A roof may get its sun in just a few hours, so cloud is also weighed hour by hour, by what the array should produce then. A day that would be short is *partly cloudy*, and set aside, if cloud left less than `cloud_percent` of its expected energy, and the array produced at least `shortfall_percent` of what was left.

Light can't always tell cloud from a wrong clock. A logger's clock may be right, an hour fast or an hour slow, and each is *possible* unless it gives some hour more than one and a half times a clear sky's light, plus 25 Wh/m². If none is possible, all three are taken to be. A day that's partly cloudy under any possible clock isn't short.

So an array that makes full use of each hour's light is never short, whichever hours the cloud comes in. The limit is that the logger's true clock has to be a possible one. It may not be if it's out by anything but a whole hour, or if the sensor reads above that margin in some hour. The price is that, on a day whose light could have come from a wrong clock, a weak array may be set aside too, and a repaired one may not show a recovery.

### Episodes and recovery
An *episode* is one fault, and it gets one notice. A recovery after the days in that notice ends the episode, and the count starts again from nothing. A good day that isn't a recovery still counts as a clear day, but the episode goes on, and the summary still shows its notice.

What a day's light should have given is worked out in two ways, and a recovery takes its share of both. One is its expected energy, times its measured light, over a clear sky's light. The other is the same for each hour when the roof gets sun, whether dull or bright, added up, and has to be met under every possible clock. So an array that stays below `recovery_percent` of each hour's light gets no second notice, within the limit above.

Verdicts follow the present policy, but a day is only a recovery if it also was one under the policy in force when its log was read. So a stricter policy may undo a recovery, and a looser one makes no new one, unless the log is replaced or touched.

## Pauses
Pauses are for snow, roof work and other causes that the installer already knows of. `pauses` is a list of these:

    {"from": "2027-01-04", "through": "2027-01-17", "reason": "snow", "sites": ["elm-12", "oak-7"]}

Both dates are included, and may be past or future. A pause covers at most 200 days, and its reason is one line of text. Without `sites` it covers every site, and an empty list is refused. A wrong pause gets the settings refused, with its place in the list, where `pauses[0]` is the first. A name that isn't exactly a site's is a problem, which `check`, `once` and the mailed summary report, and that pause still covers its other sites.

A day in a pause that would be short is *paused* instead, and set aside. Every other verdict stands, so a good day in a pause still counts, and may be a recovery. Short days on either side of a pause count together, and a notice that's due goes out even during one. It never shows a reason, but it says that days with a known cause were left out, if a paused day lies between its first and last days.

A pause also covers days that have already been read, and removing it brings them back. So keep a pause until its days are no longer recent, or they may bring a notice after all. Neither change ends an episode. `watch` takes up pauses on SIGHUP.

The summary says "notice held: REASON" if no notice is due, but one would be without any pauses, with the latest paused day's reason. It says "paused through DATE: REASON" if a pause covers today. Neither makes a site one to look at. Where several pauses cover a date, the one that ends last is shown, or the first listed on a tie.

## Forgetting old days
`keep_days` limits how long each household's figures are kept. It's a whole number, and the settings are refused if it's below `recent_days`. Without it, nothing is forgotten. With it, a day that's `keep_days` old or older is *forgotten*, and its energy and light figures leave the state folder. A site's newest day is always kept, however old, so that the summary can say how long the site has been silent.

Days are forgotten at each `once`, and by `watch` when it starts, on SIGHUP and at each summary hour, even if there's no new log or the relay is down. `check`, `summary` and `days` show what's saved. A history that's damaged, or whose site is rejected or has no file, is left alone, so remove a former customer's yourself. The figures are also in the uploaded logs, in what's logged to standard error and in the mail, none of which the program removes.

A loaded site's log whose date is `keep_days` old or older is skipped without a word, even if it's new, touched or damaged. If you raise or remove `keep_days`, the logs that are still in the folder, and no longer too old, are read again, against the site's present file.

Forgetting doesn't end an episode or reopen one. A history keeps its latest notice's dates, and the date of the recovery that followed. That day is judged for the last time as it's forgotten, so no later policy or log undoes it. While an episode goes on, the history also keeps the date, size and time of each forgotten log since the notice, so that one that wasn't a recovery can't be read again as one.

## More on the commands
### Mail, logging and exit codes
`--security` is `starttls` (the default), `tls` or `plain`. To sign in to the relay, which needs TLS, set SMTP_USER and SMTP_PASSWORD. For a private certificate authority, set SSL_CERT_FILE.

Each day's classification and each mail's outcome is logged to standard error. The exit code is 1 if `check` or `once` met a problem with a site, a name in a pause, a log, forgetting or a mail, and 2 if the program couldn't do its work at all.

When a mail fails, the log gives the cause, with the relay's code and words if it gave any, and so does the summary if it can be sent. That's one line of at most 500 bytes, with anything that's unsafe to print replaced. If the relay quotes the password as it refuses it, that's shown as `***`.

### Reloading
Once SIGHUP has come, `watch` begins no notice until it has reloaded the config, though one that's already with the relay may finish. It then waits for the logs that are still arriving, reads them, and sends the notices that are still due.

If the reload fails, `watch` goes on reading logs and forgetting days under the old config, but sends no notice. Each mailed summary has the old config's sites, lists the failure and its reason, and says that notices are waiting. Mend the config and send SIGHUP again, and those that are still due go out. A rejected site, or a name in a pause that isn't a site's, is a problem of its own, and doesn't make a reload fail.

### A site's days
`days SITE` prints the owner, their email and the site's status in the summary's words. Then comes a row for each recent date through today, or for each date since `--from`, but never for one before the oldest day that's saved.

Output is a share of what was expected, and light is a share of a clear sky's. A share of nothing is "-". A day is *counted* if the summary's figures cover it. *Notice* marks the last day that the latest notice listed, and *recovery* the day that ended that episode. A paused day has its reason. An unknown or rejected site, a damaged history, or a bad or future `--from` exits with 2.

## Upgrading from an earlier release
Saved histories still load, but their days aren't read again until their logs are replaced or touched. Until then:
- A day that was read under just one clock keeps that clock.
- A day that was saved without the hourly figure for a recovery goes by its total light alone, so it's a recovery just if it was one before.
- A day that was saved by a release without `recovery_percent` is judged under the present policy alone. So loosening the policy can make a recovery of it, and send a second notice.
- A day whose log has a reading from -100 to -50, which used to be accepted, still counts. It does so until a sound log replaces it or it's no longer recent.

You may not be able to go back. A release without the hourly figure takes a history for damaged once this one has saved it. One without `keep_days` refuses settings that have it, and takes a history for damaged once its notice's days have been forgotten.

## The proofs in detail
The proofs take today's date as given. Working it out is only tested, and a server's clock that's far ahead makes recent days old enough to forget. Some rules below are about a *sweep*, which is a look at the whole upload folder. When `once` and `watch` make one is only tested. What's said of recoveries has the exceptions above for days that an earlier release saved.

### Days
- A day below the cloud threshold is never short or good, so it's never counted in a notice, and is never a recovery. Nor is a day that's too bright or partly cloudy.
- An array whose output keeps pace with the day's total light is never short, and nor is one that only lost what cloud took. A day goes by the most that cloud took under any possible clock. Which clocks are possible, and what cloud took under each, is only tested, and so is that an array which makes full use of each hour's light is never short. An array that produces nothing is never good.
- A day with every hour fully shaded expects zero energy. What any other day expects, and how much light a clear sky gives, is only tested.
- A day is only saved if its log was accepted, and it has that log's totals and its own date's clear sky. Which logs are accepted, and adding them up, is only tested.
- A recovery is a good day that has `recovery_percent`, and `shortfall_percent`, of what the day's light should have given, both in total and hour by hour under every possible clock. Every such day is one, unless it wasn't when its log was read. Working out the hourly figure for a clock is only tested.
- A day that wasn't a recovery when its log was read isn't one under any later policy. That a log is only judged afresh if it's replaced or touched is only tested, and so is that the rule holds for a forgotten day that's read again.

### When a notice is due
- The days counted are the latest recent clear days since the last episode ended, and none is left out. A notice is due just when enough of them are short, the very latest is short, and this episode has had no notice.
- So if every clear day since some date has been short, and enough of them are recent, a notice is due unless that episode has had one.
- Once a notice is recorded, it's no longer due. Whatever logs come later, another is only due if a good day, or a forgotten recovery, lies between the two notices' days.
- An array that stays below `recovery_percent`, or below `shortfall_percent`, of what each day's light should have given, in total or by its hourly figure, gets no second notice. A forgotten day goes by the policy that was in force when it was forgotten.
- That an array which stays below `recovery_percent` in each hour is also below it by that hourly figure is only tested.

### Pauses
- A site goes by just the pauses that name it exactly or have no `sites`, and each includes both of its dates.
- A day is paused just if it's in a pause and would be short. Every other verdict stands. The only days in a pause that are counted, in a notice or among the latest clear days, are good ones.
- Adding or lengthening a pause never makes a notice due that wasn't. What's proved above of a second notice holds however the pauses change.
- A site's row in the summary has the remark "notice held" whenever its history can be used, no notice is due, and one would be without any pauses. Which reason it gives, and "paused through", are only tested.
- The row that `days` makes for a saved day has the verdict that notices go by, from that site's history, policy and pauses, and making the rows writes no file. Which dates get a row, each verdict's wording, the rest of the row and the layout are only tested.

### Forgetting
- Forgetting takes just the days that are `keep_days` old or older out of a history, apart from the newest, and never a recent one. The others stay as they were.
- Under the policy in force, forgetting never changes whether a notice is due, which days that's about, or the date of the recovery. The latest notice stays, and a sound history is still sound. This covers only days that were saved: a recovery whose log is skipped as too old ends no episode.
- A sweep takes the old days out of every loaded site's history, unless the program is stopping or that history can't be read or saved. No other site's days are forgotten. Skipping old logs is only tested, and so is that no figure is left anywhere else in the state folder, even after a crash.

### Sending it
- A notice is only sent if it's due, and after it has been saved in the site's history. That record is only taken back if the notice certainly wasn't sent. Telling that from the relay's replies is only tested.
- It's written from the days that are due, and addressed to that site's owner alone. Its wording and figures are only tested. The only other mail is the summary, which is addressed to the installer alone.
- A sweep offers the relay every notice that's due at a loaded site, unless the program is stopping, SIGHUP has come, the last reload failed, the relay can't be used or that site's history can't be read.
- A site's notice only begins after a fresh look has found no SIGHUP waiting for a reload, and never while a failed reload is on record. A reload is on record as failed just if the config couldn't be loaded, and otherwise puts that config in use. That `watch` notes a SIGHUP that wakes it, and sweeps after each reload, is only tested, and so is that a failed reload is in the summary.
- If the relay doesn't confirm a notice, and the history can be saved, a problem is recorded. What it says, and getting it to the installer, are only tested.

### Keeping the record
- Only reading logs, forgetting and sending a notice write a history. Reading logs never changes the record of a notice, and only forgetting removes a day.
- A site's days only come from logs that have its exact name. Pairing that name with its file in sites/ is only tested.
- A history's file has its site's exact name, so no two sites share one. On a disk that ignores case, names that differ only by case would, so don't keep the state folder on one.
- A saved history reads back the same. A history only starts afresh if its file is missing, and a file that has no days, or lacks the last day of its notice and doesn't say that it was forgotten, is refused.
- These proofs are about one read and write at a time, and can't see what else changes the state folder. Its lock is taken first, but that the lock stays held and keeps other runs out is only tested. The lock doesn't cover a folder that's put in its place, so stop `watch` before you restore one.

### The summary
- Its table has a line for every site that was found in sites/. A site is marked as one to look at if its file or its history can't be used, a notice is due, or the notice of its present episode is unconfirmed. So is one that has had no log for three days, or whose latest day is too bright or has under 1% of a clear sky's light. Finding the sites, getting each one's mark and remarks into the printed summary, the wording, the layout and mailing it each day are only tested.

### Checked as it runs, or only tested
Two rules are checked each time they apply. A shading fraction outside zero to one is rejected as its file is loaded, and the cause of a failed mail is one short line that's safe to print.

Refusing a wrong pause, reporting a name in one that isn't a site's, refusing a log that's cut off or has a stuck sensor, watching and signals are only tested. The clear-sky model is tested against a published sun position and a second model. The tests of weather make their logs with that model's own formulas, so they don't check it.

It's also only tested that no notice is repeated after a crash, a power cut, a full disk, a lost reply or two runs at once. The power cut and the full disk are simulated, and files that the program has no permission for haven't been tried.

`stet prove` checks the proofs, and `stet test --scripts` runs the tests. Those in src/scenes/ run the whole program on a simulated machine, with a file for each subject. The scripts in test/ run the built program, and need Python 3 and openssl.
