// Checks two load generators against a shop's traffic. The first has the right request rate and
// little else, and the second is another run of the shop itself.

import realism { Event }
import ./shop

const length = 50_000

// Forty users take turns to run one script over ten products, at the real average rate.
fn naive_generator(pause: Duration) -> List<Event> {
  script: List<Text> = ["search", "view", "view", "view"]
  List.filled_by(length, at => Event {
    time: Moment.epoch() + pause * at,
    session: "user {at % 40}",
    operation: script[at / 40 % script.size],
    key: "product {at % 10}",
    size: 1800,
  })
}

fn main() {
  real = shop.traffic(1, length)
  profile = realism.profile(real)
  Console.print(
    "The recording has {profile.events} events, {profile.sessions} sessions and {profile.keys} keys."
  )

  naive = naive_generator(profile.duration / profile.events)
  Console.print("\nA naive generator:\n{realism.compare(real, naive)}")
  Console.print("\nA faithful one:\n{realism.compare(real, shop.traffic(2, length))}")
}
