// A drawing of a house, made from its details. The ground is at y = 0, and the house's middle is at
// x = 0.
import ../rules/house { Area, House, Kind }
import ../words

const bay_width = 24
const storey_height = 27

table storeys(kind: Kind) -> Int {
  :flat                 => 4
  :bungalow or :cottage => 1
  else                  => 2
}

pub view Picture(house: House, ...svg) {
  bays = (house.bedrooms - 1) / 2 + if storeys(house.kind) == 1 { 3 } else { 2 }
  width = bays * bay_width + 8

  <svg
    viewBox="-145 -128 290 166"
    role="img"
    aria-label="A drawing of a {words.outline(house)}"
    ...
  >
    <rect class="sky" x="-145" y="-128" width="290" height="166"/>
    <circle class="sun" cx="108" cy="-98" r="13"/>
    <path class="cloud" d="M-122-92a8 8 0 0 1 9-11a11 11 0 0 1 21-1a7 7 0 0 1 5 12z"/>
    <Skyline area={house.area}/>
    <rect
      class={if house.has(:garden) { "lawn" } else { "paving" }}
      x="-145"
      y="0"
      width="290"
      height="38"
    />
    if house.kind is :terrace | :semi { <Neighbour house={house} bays={bays} x={width}/> }
    if house.kind == :terrace { <Neighbour house={house} bays={bays} x={-width}/> }
    <Building house={house} bays={bays}/>
    <Grounds house={house} width={width}/>
  </svg>
}

view Skyline(area: Area) {
  <g class="skyline">
    match area {
      :old_town => <path d="M-145 0v-36l14-12l14 12v-22l9-34l9 34v18h18v40zM70 0v-40l16-13l16 13v6l20-15l23 15v34z"/>
      :riverside => {
        <path d="M-145 0v-26q50-22 110-6t180-8v40z"/>
        <path class="river" d="M-145-3v-11q70-9 145-2t145-3v16z"/>
        <path class="sail" d="M-120-14v-22l14 22zM-126-12h24l-4 5h-16z"/>
      }
      :station => {
        <path d="M-145 0v-34h290v34h-10v-14a12 12 0 0 0-24 0v14h-10v-14a12 12 0 0 0-24 0v14h-154v-14a12 12 0 0 0-24 0v14h-10v-14a12 12 0 0 0-24 0v14z"/>
        <path class="river" d="M-145-36v-14h30v14zM-113-36v-14h26q9 2 12 14z"/>
      }
      :northfield => <path d="M-145 0v-20l15-11l15 11h5l15-11l15 11v20zM80 0v-20l15-11l15 11h5l15-11l15 11v20z"/>
      :beacon_hill => <path d="M-145 0v-46q20-22 34-22l2-16h8l2 16q50 4 110 44q70-36 134-16v40z"/>
      :villages => {
        <path d="M-145 0v-34q50-26 120 6q90-40 170-8v36z"/>
        <path class="wheat" d="M-145 0v-12q70-20 145 0q80-24 145-8v20z"/>
      }
    }
  </g>
}

view Neighbour(house: House, bays: Int, x: Int) {
  <g class="neighbour" transform="translate({x} 0)"><Building house={house} bays={bays}/></g>
}

view Building(house: House, bays: Int) {
  half = bays * bay_width / 2 + 4
  height = storeys(house.kind) * storey_height + 4

  <g class="building" class.period={house.has(:period)}>
    if house.has(:period) and house.kind != :flat {
      <rect class="wall" x={half - 20} y={-height - 33} width="9" height="30"/>
    }
    <rect class="wall" x={-half} y={-height} width={half * 2} height={height}/>
    <g transform="translate(0 {-height})"><Roof kind={house.kind} half={half}/></g>
    for storey in 0..storeys(house.kind) {
      for bay in 0..bays {
        <g transform="translate({bay * bay_width + 9 - half} {-storey * storey_height})">
          if storey == 0 and bay == (bays - 1) / 2 {
            <path class="door" d="M0 0v-18a7 6 0 0 1 14 0v18z"/>
          } else {
            <path class="window" d="M0-23h14v15h-14zM7-23v15M0-16h14"/>
          }
        </g>
      }
    }
  </g>
}

view Roof(kind: Kind, half: Int) {
  match kind {
    :flat => <rect class="roof" x={-half - 3} y="-5" width={half * 2 + 6} height="6"/>
    :terrace | :semi => <rect class="roof" x={-half} y="-22" width={half * 2} height="23"/>
    :detached | :bungalow => <path class="roof" d="M{-half - 6} 1l24-26H{half - 18}l24 26z"/>
    :cottage => <path class="thatch" d="M{-half - 7} 4q3-34 22-34H{half - 15}q19 0 22 34z"/>
  }
}

// Each feature, or the lack of it, adds something around the building.
view Grounds(house: House, width: Int) {
  <rect class="road" x="-145" y="24" width="290" height="14"/>
  if not house.has(:ready) {
    <path
      class="scaffold"
      transform="translate({width / 2 - 26} 0)"
      d="M0 0v-58M32 0v-58M-4-26h40M-4-50h40M0 0l32-26l-32-24"
    />
  }
  if house.has(:garden) {
    <g class="garden" transform="translate(-92 9)">
      <rect class="trunk" x="-2.5" y="-28" width="5" height="28"/>
      <path class="leaves" d="M-10-22a13 13 0 0 1-5-24a15 15 0 0 1 30 0a13 13 0 0 1-5 24z"/>
      for x in [18, 27, 36, 45] { <circle class="flower" cx={x} cy={x % 2 * 4} r="2.4"/> }
    </g>
  }
  if house.has(:study) {
    <g class="study" transform="translate(-141 10)">
      <path class="trunk" d="M0 0v-20l28-4v24z"/>
      <path class="window" d="M6-16h16v10h-16z"/>
    </g>
  }
  if house.has(:parking) {
    <g class="car" transform="translate(80 15)">
      <path d="M0 0v-7q0-4 7-5l6-8h17l8 8q9 1 9 6v6z"/>
      <path class="glass" d="M11-12l4-5h13l5 5z"/>
      for x in [11, 36] { <circle class="wheel" cx={x} cy="0" r="4.5"/> }
    </g>
  }
  if not house.has(:dry) {
    <path class="flood" d="M-145 24v-9q18-7 36 0t36 0t37 0t36 0t36 0t37 0t36 0t36 0v9z"/>
  }
  if not house.has(:quiet) {
    <g class="bus" transform="translate(-62 31)">
      <rect x="0" y="-22" width="62" height="22" rx="4"/>
      for x in [5, 19, 33, 47] { <rect class="glass" x={x} y="-18" width="10" height="8"/> }
      for x in [13, 49] { <circle class="wheel" cx={x} cy="0" r="4.5"/> }
    </g>
  }
}
