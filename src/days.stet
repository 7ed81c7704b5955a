// What one day says about a system.
import json { Json }
import time
import ./pauses { Span, is_covered }
import ./sensor { brightest_sky_percent }
import ./site { WattHours }

type Percent = Int where 1 <= it <= 100
type Positive = Int where it >= 1

pub data Policy {
  cloud_percent: Percent = 80,      // A day is cloudy below this share of a clear sky's light.
  shortfall_percent: Percent = 70,  // A clear day is short below this share of its expected energy.
  recovery_percent: Percent = 85,   // A recovery takes this share of what the light should give.
  dark_below_wh: Positive = 100,    // A day that expects less than this shows nothing either way.
  short_days: Positive = 5,         // A notice takes this many short days,
  clear_days: Positive = 7,         // among this many of the latest clear days,
  recent_days: Positive = 45,       // which are less than this many days old.
}
  where shortfall_percent <= cloud_percent,
    "shortfall_percent can't be above cloud_percent, or haze would count as a fault",
    short_days <= clear_days <= recent_days,
    "short_days can't be above clear_days, nor clear_days above recent_days"

pub Policy is Json

pub data Day {
  date: time.Date,
  produced_wh: WattHours,
  expected_wh: WattHours,
  light_wh_m2: WattHours,        // what the site's sensor measured
  clear_sky_wh_m2: WattHours,    // what it would have measured under a clear sky
  log_stamp: Text = "",          // the size and time of the file that this came from
  cloud_loss_wh: WattHours = 0,  // the most that cloud took, hour by hour, under any possible clock

  // The most that the light should have given, hour by hour, under any possible clock. An older
  // history has 0, so its days go by their total light alone.
  light_yield_wh: WattHours = 0,

  // Whether it was a recovery under the policy that it was read with. An older history doesn't say.
  was_recovery: Bool? = none,
}

// A clear day is either short or good. The others are set aside.
pub type Verdict = cloudy | dark | too_bright | partly_cloudy | paused | short | good

pub spec fn Day.is_below_cloud_threshold(self, policy: Policy) -> Bool {
  @light_wh_m2 * 100 < @clear_sky_wh_m2 * policy.cloud_percent
}

// `pauses` are those that cover this day's site.
pub fn Day.verdict(self, policy: Policy, pauses: [Span]) -> Verdict {
  claim (result is :cloudy) == @is_below_cloud_threshold(policy)
  claim if result is :short | :good {
    (result is :short) == (@produced_wh * 100 < @expected_wh * policy.shortfall_percent)
  }

  claim if not @is_below_cloud_threshold(policy) {
    (result is :dark) == (@expected_wh < policy.dark_below_wh or @clear_sky_wh_m2 == 0)
  }

  // No sky gives half as much light again as a clear one, so such a day's sensor can't be trusted.
  claim if result is not :cloudy | :dark {
    (result is :too_bright) == (@light_wh_m2 * 100 > @clear_sky_wh_m2 * 150)
  }

  // An array that makes full use of the light that it gets is never blamed for the weather.
  claim if @produced_wh * @clear_sky_wh_m2 >= @expected_wh * @light_wh_m2 { result is not :short }

  // Nor is one that only lost what cloud took, whichever hours that came in.
  claim if @produced_wh + @cloud_loss_wh >= @expected_wh { result is not :short }

  // Such cloud only excuses a shortfall if it was heavy, and the array used the light that was
  // left.
  claim if result is :partly_cloudy {
    @produced_wh * 100 < @expected_wh * policy.shortfall_percent
      and @cloud_loss_wh * 100 > @expected_wh * (100 - policy.cloud_percent)
      and @produced_wh * 100 >= (@expected_wh - @cloud_loss_wh) * policy.shortfall_percent
  }

  // An array that produces nothing never seems to have recovered.
  claim if @produced_wh == 0 { result is not :good }

  if @light_wh_m2 * 100 < @clear_sky_wh_m2 * policy.cloud_percent { return :cloudy }
  if @expected_wh < policy.dark_below_wh or @clear_sky_wh_m2 == 0 { return :dark }
  if @light_wh_m2 * 100 > @clear_sky_wh_m2 * brightest_sky_percent { return :too_bright }
  if @produced_wh * 100 >= @expected_wh * policy.shortfall_percent { return :good }
  proof shortfall_lags_the_light(self, policy)

  // A roof may get its sun in just a few hours, which count for little in the sensor's total.
  left_wh = @expected_wh - @cloud_loss_wh
  had_heavy_cloud = left_wh * 100 < @expected_wh * policy.cloud_percent
  used_what_was_left = @produced_wh * 100 >= left_wh * policy.shortfall_percent
  if had_heavy_cloud and used_what_was_left { return :partly_cloudy }
  if is_covered(@date, pauses) { :paused } else { :short }
}

// On a day that isn't cloudy, an array that falls short hasn't made full use of the light.
proof fn shortfall_lags_the_light(day: Day, policy: Policy) {
  require not day.is_below_cloud_threshold(policy) and day.clear_sky_wh_m2 > 0
  require day.produced_wh * 100 < day.expected_wh * policy.shortfall_percent

  claim day.produced_wh * day.clear_sky_wh_m2 < day.expected_wh * day.light_wh_m2

  spec least_light = day.clear_sky_wh_m2 * policy.shortfall_percent
  prove day.produced_wh * 100 * day.clear_sky_wh_m2 < day.expected_wh * least_light
}

// Whether the day is good, whatever the pauses are. They only set aside short days.
pub fn Day.is_good(self, policy: Policy) -> Bool { @verdict(policy, []) is :good }

// A day is paused just if it's in a pause and would be short. Every other verdict stands.
pub proof fn pause_only_sets_aside_short_days(day: Day, policy: Policy, pauses: [Span]) {
  spec unpaused = day.verdict(policy, [])
  claim unpaused is not :paused
  claim day.is_good(policy) == (day.verdict(policy, pauses) is :good)
  claim day.verdict(policy, pauses)
    == if unpaused is :short and is_covered(day.date, pauses) { :paused } else { unpaused }
}

// Whether the day shows that the array works again. A failing array can have a good day, so the
// output also has to measure up to what the day's own light should have given, both in total and
// in the hours when the roof gets sun. A stricter policy can undo a recovery, but a looser one
// can't make one of a day that has already been read. Pauses have no say in this, so they can't end
// an episode or prolong one.
pub fn Day.is_recovery(self, policy: Policy) -> Bool {
  claim result
    == (@was_recovery != false
      and @is_good(policy)
      and @makes_share_of_light(policy.recovery_percent)
      and @makes_share_of_light(policy.shortfall_percent))

  if @was_recovery == false { return false }
  percent = max(policy.recovery_percent, policy.shortfall_percent)
  @is_good(policy)
    and @produced_wh * 100 >= @light_yield_wh * percent
    and i128(@produced_wh) * @clear_sky_wh_m2 * 100 >= i128(@expected_wh) * @light_wh_m2 * percent
}

spec fn Day.makes_share_of_light(self, percent: Int) -> Bool {
  @produced_wh * @clear_sky_wh_m2 * 100 >= @expected_wh * @light_wh_m2 * percent
    and @produced_wh * 100 >= @light_yield_wh * percent
}
