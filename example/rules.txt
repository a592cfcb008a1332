event induction, badge_issued, badge_returned, barred
event spot_given, spot_given_up, sold
event absence_agreed, came_back

condition badge
  starts on badge_issued
  ends on badge_returned
  always ends on barred
  lapses after 1 year

condition trial
  starts on induction
  always ends on barred
  lapses after 4 weeks

condition established
  starts when trial lapses while badge
  always ends on barred

condition agreed_absence
  starts on absence_agreed
  ends on came_back
  lapses after 8 weeks

# A vendor keeps their spot by selling at least once a fortnight.
condition spot
  has a place
  starts on spot_given while badge
  ends on spot_given_up
  ends when badge ends
  lapses after 14 days
  renews on sold
  pauses while agreed_absence
