// A campaign that's under way, which the page's scenes start from.
import /src/asking { answer }
import /src/prospects { Cast, add_name }

// The plan is one gift of $50,000 at four names each, three of $10,000 at three, and four of $5,000
// at two.
pub fn midway() -> Cast {
  cast = Cast()
  Cast { chair, ann, bo, roof } = cast
  answer(ann, add_name(ann, roof, "Vera", 60_000, will_ask: true), :asked)
  answer(ann, add_name(ann, roof, "Walt", 10_000, will_ask: true), :pledged(12_000))
  answer(ann, add_name(ann, roof, "Xena", 5_000, will_ask: true), :pledged(750))
  answer(bo, add_name(bo, roof, "Yuri", 50_000, will_ask: true), :declined)
  _ = add_name(bo, roof, "Zoe", 10_000, will_ask: true)
  for name in ["Pia", "Quin", "Rex"] { _ = add_name(chair, roof, name, 20_000) }
  _ = add_name(bo, roof, "Sam", 9_999)
  cast
}
