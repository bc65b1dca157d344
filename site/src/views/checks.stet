// How the house does on each thing that a household wants.
import icons { Icon }
import ../desk
import ../explain
import ../rules/checklist { Mark, checklist }
import ../rules/matching { Profile }
import ../words

table spoken(mark: Mark) -> Str {
  :met        => "met"
  :excused    => "missed, but accepted before"
  :compromise => "a compromise"
  :broken     => "rules it out"
}

pub view Checks(profile: Profile) {
  ceiling = profile.household.ceiling()
  ceiling_mark: Mark = if desk.price <= ceiling { :met } else { :broken }

  <p class="verdict">{explain.full_verdict(profile, desk.house, desk.price)}</p>
  <ul class="checks">
    for check in checklist(profile, desk.house, desk.price) {
      <Chip
        label={explain.label(check.need)}
        mark={check.mark}
        is_locked={check.source == :deal_breaker}
      />
    }
    <Chip label="Ceiling {words.pounds(ceiling)}" mark={ceiling_mark} is_locked={true}/>
  </ul>
}

// A chip can't take the focus, so this says what its tooltip does.
pub view MarksKey() {
  <ul class="marks muted" aria-hidden="true">
    for mark in Mark.all {
      <li><MarkIcon mark={mark}/>{words.capitalized(spoken(mark))}</li>
    }
    <li><Icon name={icons.lock}/>"Never loosened"</li>
  </ul>
}

view MarkIcon(mark: Mark) {
  match mark {
    :met => <Icon name={icons.check}/>
    :excused => <Icon name={icons.footprints}/>
    :compromise => <Icon name={icons.minus}/>
    :broken => <Icon name={icons.x}/>
  }
}

view Chip(label: Str, mark: Mark, is_locked: Bool) {
  note = if is_locked { "{spoken(mark)}, and never loosened" } else { Text(spoken(mark)) }

  <li class="chip" data-mark={mark.name} data-tip={words.capitalized(note)}>
    <MarkIcon mark={mark}/>
    <span class="need">{label}</span>
    if is_locked { <Icon name={icons.lock}/> }
    <span class="sr-only">"({note})"</span>
  </li>
}
