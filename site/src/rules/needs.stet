// What a buyer can ask of a house. The same need can be one buyer's wish and another's deal
// breaker.
import json { Json }
import ./house { Area, Bedrooms, Feature, House, Kind, Price }

pub type Need =
  | bedrooms(at_least: Bedrooms)
  | area(one_of: List<Area>)
  | kind(one_of: List<Kind>)
  | feature(Feature)
  | budget(at_most: Price)

pub Need is Json

// What a need is about. A buyer who turns a house down gives topics as the reasons.
pub type Topic = bedrooms | area | kind | feature(Feature) | price
pub Topic is Json

pub const all_topics: List<Topic> = [Topic.bedrooms, :area, :kind]
  + Feature.all.map(feature => Topic.feature(feature))
  + [Topic.price]

pub fn Need.topic(self) -> Topic {
  match self {
    :bedrooms(_) => :bedrooms
    :area(_) => :area
    :kind(_) => :kind
    :feature(feature) => :feature(feature)
    :budget(_) => :price
  }
}

// The same need, with its areas or types in their tables' order.
pub fn Need.tidied(self) -> Need {
  match self {
    :area(areas) => :area(Area.all.filter(area => areas.has(area)))
    :kind(kinds) => :kind(Kind.all.filter(kind => kinds.has(kind)))
    else => self
  }
}

pub fn Need.least_bedrooms(self) -> Bedrooms? {
  if self is :bedrooms(least) { least } else { none }
}

pub fn Need.areas(self) -> List<Area>? {
  if self is :area(areas) { areas } else { none }
}

pub fn Need.kinds(self) -> List<Kind>? {
  if self is :kind(kinds) { kinds } else { none }
}

pub fn Need.budget_price(self) -> Price? {
  if self is :budget(most) { most } else { none }
}

pub fn Need.is_met(self, house: House, price: Price) -> Bool {
  match self {
    :bedrooms(least) => house.bedrooms >= least
    :area(areas) => areas.has(house.area)
    :kind(kinds) => kinds.has(house.kind)
    :feature(feature) => house.has(feature)
    :budget(most) => price <= most
  }
}

// The least that someone must want, if they turned this house down over this topic. "Too expensive"
// implies nothing by itself, since it may only mean that this house wasn't worth its price.
pub fn Topic.implied_need(self, house: House) -> Need? {
  match self {
    :bedrooms => :bedrooms(try Bedrooms.of(house.bedrooms + 1))
    :area => :area(Area.all.filter(area => area != house.area))
    :kind => :kind(Kind.all.filter(kind => kind != house.kind))
    :feature(feature) => if house.has(feature) { none } else { :feature(feature) }
    :price => none
  }
}
