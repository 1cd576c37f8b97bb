// What the electrician assumes about the house and the equipment.
import json { Json }
import ./appliance { Appliance }

pub type Watts = Int where 1 <= it <= 100_000
pub type WattHours = Int where 1 <= it <= 1_000_000
pub type Naira = Int where 0 <= it <= 1_000_000

pub type KilowattHours = Decimal(2)
pub type OtherSize = KilowattHours where 0.01 <= it <= 1000.00

const usual_sizes: List<WattHours> = [1000, 2000, 3500, 5000, 7500, 10_000, 15_000]

pub const inverter_efficiency_percent = 90
pub const most_appliances = 30

// A battery wears out quickly if it's run flat, so only part of its rated size is used.
pub table Chemistry | label: Str  | usable_percent: Size {
  lithium           | "Lithium"   | 90
  lead_acid         | "Lead-acid" | 50
}

pub data Setup {
  load: Watts = 450,
  charger: Watts = 1200,
  chemistry: Chemistry = :lithium,
  fuel_cost_an_hour: Naira = 1000,
  charges_from_generator: Bool = false,
  runs_in_every_cut: Bool = true,
  other_size: OtherSize? = none,
  // Whether the list stands in for the steady `load`. Both are kept either way.
  uses_appliances: Bool = false,
  // Each is under an id, which stays its own whatever another tab adds or removes.
  appliances: Map<Text, Appliance> = Map(),
  // The most that the inverter can supply, or none for no limit.
  inverter: Watts? = none,
} where appliances.size <= most_appliances

pub Setup is Json

// The batteries to try, from the smallest up.
pub fn Setup.sizes(self) -> List<WattHours> {
  var sizes = usual_sizes
  if @other_size is some(other) and not sizes.has(other.units * 10) { sizes.push(other.units * 10) }
  sizes.sort()
  sizes
}

// Changes the appliance that has this id, or else adds it. Returns false if the list is too full.
pub fn Setup.put(edit self, id: Str, appliance: Appliance) -> Bool {
  claim result == ((old @appliances).has(id) or old @appliances.size < 30)
  claim if result { @appliances.get(id) == appliance } else { identical(self, old self) }
  claim identical(self, Setup { ..old self, appliances: @appliances })
  claim every other: Text {
    other == id or @appliances.get(other) == (old @appliances).get(other)
  }

  if @is_full() and not @appliances.has(id) { return false }
  @appliances[id] = appliance
  true
}

// Like `put`, for a form that has no tick. The line keeps its own, and a new line is ticked.
pub fn Setup.put_keeping_tick(edit self, id: Str, typed: Appliance) -> Bool {
  is_ticked = @appliances.get(id)?.is_ticked else true
  @put(id, Appliance { ..typed, is_ticked })
}

// Another tab may have removed the appliance, and then there's nothing to tick.
pub fn Setup.tick(edit self, id: Str, is_ticked: Bool) {
  if edit @appliances.get(id) is some(appliance) { appliance.is_ticked = is_ticked }
}

// The rest of the list keeps its order.
pub fn Setup.remove(edit self, id: Str) { @appliances.retain((other, _) => other != id) }

pub fn Setup.is_full(self) -> Bool { @appliances.size == most_appliances }

pub fn Setup.is_too_much(self, load: Size) -> Bool { @inverter is some(most) and load > most }

// Reads a number of watts as it's typed, with or without its comma.
pub fn read_watts(typed: Str) -> Watts? {
  text = typed.trim()
  watts = try Watts.of(try text.replace(",", "").to_int())
  if text.has(',') and text != watts.with_commas() { none } else { watts }
}

// What the battery gives up to carry a load, in watts, with the inverter's losses.
pub fn draw_for(load: Size) -> Int { (load * 100).ceil_div(inverter_efficiency_percent) }

// How much a battery of this rated size can hold for use, in watt-minutes.
pub fn Setup.capacity(self, size: WattHours) -> Int { size * 60 * @chemistry.usable_percent / 100 }

// The cost of running the generator for this long, to the nearest naira.
pub fn Setup.fuel_cost(self, minutes: Int) -> Int { (minutes * @fuel_cost_an_hour + 30) / 60 }
