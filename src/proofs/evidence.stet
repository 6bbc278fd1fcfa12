// The steps of privacy.stet's proof that are about finding and counting examples.
part of privacy

pub proof fn same_evidence(
  a: Corpus,
  b: Corpus,
  scope: Scope,
  meaning: MeaningId,
  in_a: [ExampleId],
  in_b: [ExampleId],
) {
  require look_alike(a, b), scope.role is :reader
  require scope.is_evidence(in_a, a, meaning), scope.is_evidence(in_b, b, meaning)

  claim identical(in_a, in_b)

  // The two lists have the same ids, and both are in order.
  same_members_sorted(in_a, in_b, (x, y) => x < y)
}

// A voice only says which earlier example has the same person.
pub proof fn same_voices(
  a: Corpus,
  b: Corpus,
  ids: [ExampleId],
  in_a: [Citation],
  in_b: [Citation],
) {
  require look_alike(a, b), every id in ids { public_example(a, id) is not none }
  require in_a.map(cited => cited.id) == ids, has_voices_of(in_a, a)
  require in_b.map(cited => cited.id) == ids, has_voices_of(in_b, b)

  claim identical(in_a, in_b)
}
