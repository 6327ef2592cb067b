// Finds whether a record could have a claim, which might hide a limit.

// type_parts doesn't show a record's claims to a trait that only reads. But a claim can only be
// about private or readonly fields, and a record that has those has no shape for a trait that
// builds. So this one builds nothing, and is only asked which of its blocks a type fits. A record
// that skips a field for another trait has no such shape either, so it can't be told from those.
//
// A `unique` record whose fields are all `pub` fits the first block, which stops the build. No
// block can single it out, and a trait that only reads can't tell a readonly field from a `pub`
// one.
internal trait Openness builds { internal const can_have_claim: Bool }

every record of Anything is Openness {
  can_have_claim = false
}

every other type is Openness {
  can_have_claim = true
}

// Asking nothing of a record's parts lets them be types that an importer can't name. A type
// parameter only has the traits that it lists, so Measured brings this one.
internal trait Anything {}

every other type is Anything {}
