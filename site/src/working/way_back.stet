import ../units/catalog { Catalog }
import ../units/writing
import ./attempt { Attempt }
import ./conversion { Conversion }
import ./question { Question }

// The question that converts the answer back. It has the exact answer, and not the rounded one.
// It's none if there's no answer, or if that's too long to be read.
pub fn way_back(catalog: Catalog, conversion: Conversion) -> Question? {
  question = Question {
    quantity: writing.field_text(catalog, try conversion.answer()),
    target: writing.target_text(
      catalog,
      writing.with_plain_steps(catalog, conversion.quantity.measure),
    ),
    sense: conversion.target.sense,
  }

  back = try Attempt(catalog, question).conversion()
  if back.outcome.amount() == conversion.quantity.amount { question } else { none }
}
