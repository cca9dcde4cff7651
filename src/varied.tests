// Generated papers for printed.tests, in which every term and figure varies widely. They're held as
// plain numbers, so that its model can work on them.
import ./cargo { Cargo, Certificate, Lot }
import ./contract { Contract, ImpurityTerms, MoistureTerms, NickelTerms, Rate }
import ./payments { Payment }
import ./units { FourPlaces, Usd }

// Parts per million, which is a percentage with four places.
pub type Ppm = Int where 0 <= it <= 1_000_000
pub type StepPpm = Ppm where it > 0

// Every certificate reports all of these. A contract calls for the first two, and then for as many
// of the impurities as it has penalties.
pub const analytes: List<Text> = ["nickel", "moisture", "Fe", "Co", "CO"]

pub data VariedRate { above: Ppm, step: StepPpm, cents: u16 }
pub type VariedRates = List<VariedRate> where it.size <= 3

pub data VariedContract {
  number: u8,
  tolerances: [Ppm; 5],
  cents_per_tonne: u32,
  payable: Ppm,
  bonuses: VariedRates,
  penalties: VariedRates,
  share: StepPpm,
}

// The buyer's figure is often drawn from the seller's, so that ties and near misses are common.
pub type BuyerFigure = at_tolerance(is_higher: Bool) | just_beyond(is_higher: Bool) | exactly(Ppm)

// The umpire's figure is on its certificate only if it has reported.
pub data VariedResults { seller: Ppm, buyer: BuyerFigure, umpire: Ppm, has_reported: Bool }

// A certificate from the buyer may have only some of its results.
pub type BuyerProgress = no_certificate | partial(has_result: [Bool; 5]) | complete

pub data VariedLot { wet_kg: u32, results: [VariedResults; 5], buyer: BuyerProgress }
pub type VariedLots = List<VariedLot> where 1 <= it.size <= 4

pub type Cents = Int where 1 <= it <= 1_000_000_000_000
pub data VariedPayment { cents: Cents, is_refund: Bool }
pub type VariedPayments = List<VariedPayment> where it.size <= 4

pub fn VariedContract.analyte_count(self) -> Int { 2 + @penalties.size }

pub fn VariedResults.buyer_ppm(self, tolerance: Ppm) -> Int {
  figure = match @buyer {
    :at_tolerance(is_higher) => @seller + if is_higher { tolerance } else { -tolerance }
    :just_beyond(is_higher) => @seller + if is_higher { tolerance + 1 } else { -tolerance - 1 }
    :exactly(ppm) => ppm
  }

  figure.clamp(0, 1_000_000)
}

pub fn VariedLot.has_umpire(self) -> Bool { @results.any(results => results.has_reported) }

pub fn VariedLot.buyer_has(self, analyte: Int) -> Bool {
  match @buyer {
    :no_certificate => false
    :partial(has_result) => has_result[analyte]
    :complete => true
  }
}

pub fn VariedContract.papers(self, limit: Ppm? = none) -> Contract {
  Contract {
    reference: "C-{@number}",
    nickel: NickelTerms {
      tolerance: FourPlaces.units(@tolerances[0]),
      usd_per_tonne: Usd.units(@cents_per_tonne),
      payable: FourPlaces.units(@payable),
      bonuses: @bonuses.map(rate => rate.papers()),
      reject_below: limit.map(ppm => FourPlaces.units(ppm)),
    },
    moisture: MoistureTerms { tolerance: FourPlaces.units(@tolerances[1]) },
    impurities: List.filled_by(@penalties.size, i => ImpurityTerms {
      name: analytes[2 + i],
      tolerance: FourPlaces.units(@tolerances[2 + i]),
      penalty: @penalties[i].papers(),
    }),
    provisional_share: FourPlaces.units(@share),
  }
}

fn VariedRate.papers(self) -> Rate {
  Rate {
    above: FourPlaces.units(@above),
    step: FourPlaces.units(@step),
    usd_per_dry_tonne: Usd.units(@cents),
  }
}

// Every lot, laboratory and certificate gets its own name, so that a mix-up shows. The lots' names
// aren't in alphabetical order.
pub fn lot_name(index: Int) -> Text { "L{9 - index}" }

pub fn payment_reference(index: Int) -> Text { "TT-{9 - index}" }

pub fn varied_cargo(terms: VariedContract, lots: [VariedLot], payments: [VariedPayment]) -> Cargo {
  Cargo {
    barge: "BG {lots.size}",
    lots: List.filled_by(lots.size, i => lots[i].papers(terms, lot_name(i))),
    payments: List.filled_by(payments.size, i => Payment {
      reference: payment_reference(i),
      usd: Usd.units(payments[i].cents),
      by: if payments[i].is_refund { :seller } else { :buyer },
    }),
  }
}

fn VariedLot.papers(self, terms: VariedContract, name: Str) -> Lot {
  umpire = varied_certificate("Referee {name}", "U-{name}", i => {
    if @results[i].has_reported { @results[i].umpire } else { none }
  })

  buyer = varied_certificate("Smelter {name}", "B-{name}", i => {
    if @buyer_has(i) { @results[i].buyer_ppm(terms.tolerances[i]) } else { none }
  })

  Lot {
    name,
    wet_kg: @wet_kg,
    seller: varied_certificate("Mine {name}", "S-{name}", i => @results[i].seller),
    buyer: if @buyer == :no_certificate { none } else { buyer },
    umpire: if @has_umpire() { umpire } else { none },
  }
}

// The impurities are in the opposite order to the contract's.
fn varied_certificate(laboratory: Str, number: Str, ppm_of: fn(Int) -> Int?) -> Certificate {
  var made = Certificate { laboratory, number }
  made.nickel = ppm_of(0).map(ppm => FourPlaces.units(ppm))
  made.moisture = ppm_of(1).map(ppm => FourPlaces.units(ppm))
  for i in reverse 2..analytes.size {
    if ppm_of(i) is some(ppm) { made.impurities[analytes[i]] = FourPlaces.units(ppm) }
  }

  made
}
