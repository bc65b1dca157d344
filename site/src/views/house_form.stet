// The details of the house that has just come in.
import ../desk
import ../rules/house { Area, Feature, Kind, max_bedrooms }
import ../words
import ./address_field { AddressField }
import ./next_house { NextHouse }
import ./picture { Picture }

pub view HouseForm() {
  <section class="panel house" aria-label="The house">
    <Picture house={desk.house}/>
    <div class="fields">
      <AddressField/>
      <div class="pair">
        <label>
          "Area"
          <select value={desk.house.area} on.change={desk.set_area(value)}>
            for area in Area.all {
              <option value={area.name}>{words.capitalized(area.label)}</option>
            }
          </select>
        </label>
        <label>
          "Type"
          <select value={desk.house.kind} on.change={desk.set_kind(value)}>
            for kind in Kind.all { <option value={kind.name}>{kind.label}</option> }
          </select>
        </label>
      </div>
      <BedroomButtons/>
      <FeatureBoxes/>
      <NextHouse/>
    </div>
  </section>
}

view BedroomButtons() {
  <fieldset>
    <legend>"Bedrooms"</legend>
    <div class="segmented">
      for count in 1..=max_bedrooms {
        <button
          aria-label={count.with_noun("bedroom", "bedrooms")}
          aria-pressed={count == desk.house.bedrooms}
          on.click={desk.set_bedrooms(count)}
        >
          "{count}"
        </button>
      }
    </div>
  </fieldset>
}

view FeatureBoxes() {
  <fieldset>
    <legend>"Tick all that are true"</legend>
    <div class="features">
      for feature in Feature.all {
        <label>
          <input
            type="checkbox"
            checked={desk.house.has(feature)}
            on.change={desk.set_feature(feature, checked)}
          />
          {feature.label}
        </label>
      }
    </div>
  </fieldset>
}
