import ./rules/fixtures { seen, semi }
import ./rules/house { House }

test "a concession goes as far as the furthest offer" {
  evidence = [
    seen(1, semi(), :offered(430_000)),
    seen(2, House { ..semi(), bedrooms: 2, area: :station, kind: :flat }, :offered(445_000)),
    seen(3, semi(), :offered(420_000)),
  ]
  cases: List<(Need, Text)> = [
    (:bedrooms(4), "Will take 2 bedrooms"),
    (:area([:old_town]), "Will live in Riverside or Station Quarter"),
    (:kind([:cottage]), "Will take a semi or flat"),
    (:budget(400_000), "Will stretch to £445,000"),
  ]
  for (need, sentence) in cases {
    expect statement(Lesson { need, shift: :loosened, evidence }, [], 445_000) == sentence
  }
}

test "a demand gives way as far as the furthest offer, while that wish's loosening is in force" {
  evidence = [
    seen(1, semi(), :offered(445_000)),
    seen(2, House { ..semi(), bedrooms: 2, area: :station, kind: :flat }, :offered(430_000)),
  ]
  cases: List<(Need, Text)> = [
    (:bedrooms(4), "Needs at least 2 bedrooms"),
    (:area([:old_town]), "Will only live in Old Town or Riverside or Station Quarter"),
    (:kind([:cottage]), "Will only take a cottage or semi or flat"),
    (:budget(400_000), "Won't go over £445,000"),
  ]
  in_force = cases.map(((need, _)) => Lesson { need, shift: :loosened, evidence })
  for (need, sentence) in cases {
    tightened = Lesson { need, shift: :tightened, evidence: [] }
    expect statement(tightened, in_force, 500_000) == sentence
    expect statement(tightened, in_force.filter(other => other.need != need), 500_000)
      == demand(need)
  }
}

expect demand(:bedrooms(4)) == "Needs at least 4 bedrooms"
expect demand(:area([:villages, :station])) == "Will only live in the villages or Station Quarter"
expect demand(:area(Area.all.filter(area => area != :riverside))) == "Won't live in Riverside"
expect demand(:kind([:bungalow])) == "Will only take a bungalow"
expect demand(:kind(Kind.all.filter(kind => kind != :flat))) == "Won't take a flat"
expect demand(:budget(430_000)) == "Won't go over £430,000"

test "a feature is worded one way when it's given up, and the other when it's needed" {
  expect Feature.all.map(feature => "{feature_concession(feature)} / {demand(:feature(feature))}")
    == [
      "Will do without a garden / Needs a garden",
      "Will do without parking / Needs parking",
      "Will do without a study / Needs a study",
      "Will do without period character / Needs period character",
      "Will manage stairs / Won't manage stairs",
      "Will live on a main road / Won't live on a main road",
      "Will take on work / Won't take on work",
      "Will live in the flood zone / Won't live in the flood zone",
    ]
}
