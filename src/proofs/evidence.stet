// The steps of privacy.stet's proof that are about finding and counting examples.
part of privacy

pub proof fn same_evidence(
  a: Corpus,
  b: Corpus,
  scope: Scope,
  meaning: MeaningId,
  in_a: [ExampleId],
  in_b: [ExampleId],
) {
  require look_alike(a, b), scope.role is :reader
  require scope.is_evidence(in_a, a, meaning), scope.is_evidence(in_b, b, meaning)

  claim identical(in_a, in_b)

  // The two lists have the same ids, and both are in order.
  same_members_sorted(in_a, in_b, (x, y) => x < y)
}

// A speaker has been heard before in one corpus exactly when their other code has in the other.
proof fn heard_before(
  a: Corpus,
  b: Corpus,
  scope: Scope,
  ids: [ExampleId],
  id: ExampleId,
  in_a: Speaker,
  in_b: Speaker,
) {
  require look_alike(a, b), scope.role is :reader
  require public_speaker(a, id) == some(in_a), public_speaker(b, id) == some(in_b)

  claim scope.heard(a, ids).has(in_a) == scope.heard(b, ids).has(in_b)

  if ids.last() is some(last) {
    heard_before(a, b, scope, ids[..ids.size - 1], id, in_a, in_b)
  }
}

pub proof fn same_counts(a: Corpus, b: Corpus, scope: Scope, ids: [ExampleId]) {
  require look_alike(a, b), scope.role is :reader

  claim scope.heard(a, ids).size == scope.heard(b, ids).size
  claim first_appearances(scope.heard(a, ids)) == first_appearances(scope.heard(b, ids))

  if ids.last() is some(last) {
    earlier = ids[..ids.size - 1]
    same_counts(a, b, scope, earlier)
    if scope.speaker_of(a, last) is some(in_a) and scope.speaker_of(b, last) is some(in_b) {
      heard_before(a, b, scope, earlier, last, in_a, in_b)
    }
  }
}
