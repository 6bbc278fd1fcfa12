// Proves that the lists which the public reads don't depend on what's kept from them. Nothing calls
// this code.
part proofs/evidence

import ./corpus { Corpus }
import ./cursors { Listing, View }
import ./evidence { Citation, has_voices_of, Scope }
import ./examples { Example, ExampleId, MeaningId }
import ./people { Person }
import ./protocol { CursorId }
import ./rejection { Rejection }
import ./state { State }
import ./views

spec fn public_example(source: Corpus, id: ExampleId) -> Example? {
  if source.examples.row(id) is some(example) and example.consent is :public {
    example
  } else {
    none
  }
}

spec fn public_speaker(source: Corpus, id: ExampleId) -> Person? {
  if public_example(source, id) is none { none } else { source.said_by(id) }
}

spec fn differ_only_in_speaker(a: Example?, b: Example?) -> Bool {
  match (a, b) {
    (some(x), some(y)) => x.meaning == y.meaning
      and x.usage.spelling == y.usage.spelling
      and x.usage.text == y.usage.text
      and x.usage.neighborhood == y.usage.neighborhood
      and x.usage.year == y.usage.year
    (none, none) => true
    else => false
  }
}

// The two have the same meanings and the same public examples. They may have any research examples,
// withdrawals, speaker codes and links, so long as the same public examples share a person.
pub spec fn look_alike(a: Corpus, b: Corpus) -> Bool {
  identical(a.meanings, b.meanings)
    and every id: ExampleId {
      differ_only_in_speaker(public_example(a, id), public_example(b, id))
    }
    and every x: ExampleId {
      every y: ExampleId {
        (public_speaker(a, x) == public_speaker(a, y))
          == (public_speaker(b, x) == public_speaker(b, y))
      }
    }
}

pub type Opening = opened(View) | refused(Rejection)

pub fn open_for_public(state: State, listing: Listing) -> Opening fails nothing {
  :opened(View(state, listing, :reader) catch refusal { return :refused(refusal) })
}

// Opening a list gives the same view, in the same order, or the same refusal.
pub proof fn public_view_hides_secrets(a: State, b: State, listing: Listing) {
  require look_alike(a.corpus, b.corpus), identical(a.lexicon, b.lexicon)

  claim identical(open_for_public(a, listing), open_for_public(b, listing))

  match listing {
    :meanings(given) => if given.filter.scope_for(:reader) returns scope {
      prove every ids: List<MeaningId> {
        if views.MeaningView(a.corpus, ids, scope, given.min_speakers) returns x
            and views.MeaningView(b.corpus, ids, scope, given.min_speakers) returns y {
          identical(x, y)
        }
      } by {
        views.same_ranking(a.corpus, b.corpus, ids, scope, given.min_speakers)
      }
    }
    :examples(given) => if given.filter.scope_for(:reader) returns scope {
      views.same_evidence_found(a.corpus, b.corpus, given.meaning, scope)
    }
    :speakers(_) | :speaker_examples(_) => {}  // It's refused before any data is read.
  }
}

// A page has the same items, counts and quotes, and ends at the same place. The data may have
// changed in any way since the view was opened.
pub proof fn public_page_hides_secrets(
  a: Corpus,
  b: Corpus,
  view: View,
  id: CursorId,
  start: Size,
  limit: Size,
) {
  require look_alike(a, b), view.role() is :reader

  claim identical(view.page(a, id, start, limit), view.page(b, id, start, limit))

  match view {
    :meanings(ranking) => views.same_ranking_page(a, b, ranking, start, limit)
    :examples(listing) => views.same_example_page(a, b, listing, start, limit)
    :speakers(_) | :speaker_examples(_) => {}  // The public has no such view.
  }
}
