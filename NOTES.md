# Notes

## Open questions
1. **How much cloud is heavy?** A day is compared with a clear sky, so under a low threshold a hazy day would look like a fault. The default sets aside any day with under 80% of a clear sky's light, and settings that would blame haze on the array (`shortfall_percent` above `cloud_percent`) are refused.
2. **Is a lost notice better than a second copy?** The spec says "at most once". So if the relay's last reply is lost, or the program dies at that moment, the notice isn't sent again. The summary tells the installer to call that owner.
3. **Is a day that expects no energy a recovery?** Taken as no, since a dead array meets that target too. It's set aside as dark.
4. **What do real logs look like?** The spec gives no format, so README.md defines one. It takes the irradiance sensor to be level and unshaded.

## Rules that must always hold
1. A day whose measured irradiance is below the cloud threshold never counts as a shortfall, or as a clear day.
2. An owner is notified at most once per episode, and again only after the system has recovered on a clear day.
3. An owner whose system falls short on enough recent clear days is told, or else the installer is told why not.
4. A shading table with a fraction outside zero to one is rejected when it's loaded.
5. A day with every hour fully shaded expects zero energy.
6. A log that's damaged or only partly uploaded never counts against a system.
7. The installer's summary has every site in it.
