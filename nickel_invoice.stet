// Settles a barge of nickel ore's laboratory results, and prices it. Start at `Invoice.issue` for a
// final invoice, or `ProvisionalInvoice.issue` for a provisional one.
pub module

import ./src/assay
import ./src/blend
import ./src/cargo
import ./src/contract
import ./src/invoice
import ./src/mass
import ./src/mistakes
import ./src/payments
import ./src/pricing
import ./src/provisional
import ./src/report
import ./src/settlement
import ./src/stand_ins
import ./src/units

// What goes in.
pub type Contract = contract.Contract
pub type NickelTerms = contract.NickelTerms
pub type MoistureTerms = contract.MoistureTerms
pub type ImpurityTerms = contract.ImpurityTerms
pub type Rate = contract.Rate
pub type Range = contract.Range
pub type AgreedUmpires = contract.AgreedUmpires
pub type Cargo = cargo.Cargo
pub type Lot = cargo.Lot
pub type Certificate = cargo.Certificate
pub type Payment = payments.Payment

// What comes out.
pub type Invoice = invoice.Invoice
pub type SettledLot = settlement.SettledLot
pub type Settled = assay.Settled
pub type Results = assay.Results
pub type Basis = assay.Basis
pub type Mass = mass.Mass
pub type Blend = blend.Blend
pub type Pricing = pricing.Pricing
pub type Adjustment = pricing.Adjustment
pub type Analyte = contract.Analyte

// What comes out before every result is settled.
pub type ProvisionalInvoice = provisional.ProvisionalInvoice
pub type ProvisionalLot = stand_ins.ProvisionalLot
pub type Figure = stand_ins.Figure

// Why there may be no invoice.
pub type AwaitingUmpire = settlement.AwaitingUmpire
pub type Dispute = settlement.Dispute
pub type Mistake = mistakes.Mistake
pub type Party = cargo.Party
pub type Role = cargo.Role
pub type Place = mistakes.Place
pub type Term = mistakes.Term
pub type NoProvisionalShare = provisional.NoProvisionalShare
pub type TooLarge = units.TooLarge

// What names and figures are written in.
pub type Name = units.Name
pub type ImpurityResults = cargo.ImpurityResults
pub type ImpurityName = contract.ImpurityName
pub type FourPlaces = units.FourPlaces
pub type FivePlaces = units.FivePlaces
pub type Percent = units.Percent
pub type Step = contract.Step
pub type Share = contract.Share
pub type Grade = units.Grade
pub type Kilograms = units.Kilograms
pub type Usd = units.Usd
pub type Amount = units.Amount
pub type PaymentAmount = payments.PaymentAmount

pub fn invoice_text(issued: Invoice) -> Text { report.invoice_text(issued) }

pub fn provisional_text(issued: ProvisionalInvoice) -> Text { report.provisional_text(issued) }

pub fn disputes_text(disputes: [Dispute]) -> Text { report.disputes_text(disputes) }
