// The part of an entry's form that says what's a wish, a deal breaker or neither.
import ../entry_draft { EntryDraft, Strength }
import ../rules/house { Area, Feature, Kind, max_bedrooms }
import ../rules/needs { Topic }
import ../words

pub view NeedFields(edit typed: EntryDraft) {
  <div class="points">
    <Point label="Bedrooms" topic={:bedrooms} typed={edit @typed}>
      for least in 1..=max_bedrooms {
        <label class="choice">
          <input
            type="radio"
            name="least-bedrooms"
            aria-label="{least}+ bedrooms"
            checked={@typed.bedrooms == some(least)}
            on.change={@typed.set_bedrooms(least)}
          />
          "{least}+"
        </label>
      }
    </Point>
    <Point label="Areas" topic={:area} typed={edit @typed}>
      for area in Area.all {
        <Tick
          label={words.capitalized(area.label)}
          is_ticked={@typed.areas.has(area)}
          on.tick={@typed.set_area(area, value)}
        />
      }
    </Point>
    <Point label="Types" topic={:kind} typed={edit @typed}>
      for kind in Kind.all {
        <Tick
          label={kind.label}
          is_ticked={@typed.kinds.has(kind)}
          on.tick={@typed.set_kind(kind, value)}
        />
      }
    </Point>
    for feature in Feature.all {
      <Strengths label={feature.label} topic={:feature(feature)} typed={edit @typed}/>
    }
  </div>
}

view Point(label: Str, topic: Topic, edit typed: EntryDraft, children: view()) {
  <div class="point" role="group" aria-label={label}>
    <Strengths label={label} topic={topic} typed={edit @typed}/>
    <div class="choices">children()</div>
    if @typed.strength(topic) != :neither and @typed.need_on(topic) is none {
      <p class="muted unchosen">"Nothing is chosen yet, so any will do."</p>
    }
  </div>
}

view Strengths(label: Str, topic: Topic, edit typed: EntryDraft) {
  <div class="strengths" role="radiogroup" aria-label="{label}: how much it matters">
    <b>{label}</b>
    for strength in Strength.all {
      <label class="choice {strength.name}">
        <input
          type="radio"
          name="strength-{needs.all_topics.find(topic) else panic("every topic is listed")}"
          aria-label="{label}: {strength.label}"
          checked={@typed.strength(topic) == strength}
          on.change={@typed.set_strength(topic, strength)}
        />
        {strength.label}
      </label>
    }
  </div>
}

view Tick(label: Str, is_ticked: Bool, on.tick: Bool) {
  <label class="choice">
    <input type="checkbox" checked={is_ticked} on.change={on.tick(checked)}/>{label}
  </label>
}
