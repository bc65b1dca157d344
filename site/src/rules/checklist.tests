import ./fixtures { alone, buyer, seen, semi }

test "each need gets its own mark, and the budget comes last" {
  viewings = [
    seen(1, semi(lacks: [:garden]), :offered(350_000)),
    seen(2, semi(lacks: [:study, :quiet]), :rejected([:feature(:study), :feature(:quiet)])),
    seen(3, semi(lacks: [:study, :quiet]), :rejected([:feature(:study), :feature(:quiet)])),
  ]
  wishes: List<Need> = [:budget(390_000), :feature(:garden), :feature(:study), :bedrooms(3)]
  profile =
    Profile(alone(buyer(deal_breakers: [:feature(:dry)], wishes: wishes, viewings: viewings)), [])
  expect checklist(profile, semi(lacks: [:garden, :study, :dry]), 400_000) == [
    Check { need: :feature(:dry), source: :deal_breaker, mark: :broken },
    Check { need: :feature(:garden), source: :wish, mark: :excused },
    Check { need: :feature(:study), source: :wish, mark: :broken },
    Check { need: :bedrooms(3), source: :wish, mark: :met },
    Check { need: :feature(:quiet), source: :inferred, mark: :met },
    Check { need: :budget(390_000), source: :wish, mark: :compromise },
  ]
}
