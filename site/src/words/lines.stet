// A line that any guest can be given. Some would be untrue of a guest who has been here before, and
// may have read any reply then, or would muddle the comparison of their two stays. So those have
// another wording for a second review.
pub data Line { usual: Text, second_stay: Text? }

pub fn Line.new(usual: Str, second_stay: Str? = none) -> Line { Line { usual, second_stay } }
