// Finds the spellings that are related to a query, and says how to get from the query to each.
//
// This is a shortest-path search. It rewrites the query from left to right, copying a letter or
// substituting a sound, and drops a rewrite as soon as no arrangement of any word's syllables
// begins that way. So its work depends on how many spellings are near the query, and not on how
// many there are.
import json { Json }
import ./lexicon { Lexicon, Substitution }
import ./rejection { Rejection }
import ./spellings { Spelling }
import ./swaps

const swap_cost = 30
const variant_cost = 5

// The quota of rewrites that one search may try. Finding the query itself can take a quarter of it,
// to try every substitution at each letter of the longest spelling.
const max_rewrites = 200_000

pub type MaxCost = Int where 0 <= it <= 1_000

// `gives` is the whole word as it reads after the step.
pub type Step = substitute(Substituted) | swap(Swapped) | variant(Variant)
pub data Substituted { from: Text, to: Text, gives: Text, cost: Int }
pub data Swapped { syllables: (Text, Text), gives: Text, cost: Int }
pub data Variant { headword: Text, gives: Text, cost: Int }

pub Step is Json { tag = :member("step") }

pub data Match { spelling: Spelling, cost: Int, steps: List<Step> }

// `partial` is true if the search stopped early, and is otherwise left out.
pub data Matches { matches: List<Match>, partial: Bool? = none }

// The first `done` bytes of the query have become `written`.
data Rewrite { done: Size, written: Text, cost: Int, steps: List<Step> }

type Search {
  query: Spelling,
  max_cost: MaxCost,
  quota: Size,
  substitutions: List<Substitution>,
  rewrites: Heap<Rewrite> = Heap(),
  matches: Heap<Match> = Heap(),
  extended: Set<(Size, Text)> = Set(),
  headwords_seen: Set<Spelling> = Set(),
  rewrites_tried: Int = 0,
}

// Returns the cheapest match for each spelling, in order of cost and then of spelling. They're
// found in that order, so none is skipped if the quota runs out.
pub fn find(
  words: Lexicon,
  query: Spelling,
  max_cost: MaxCost,
  limit: Size,
  quota: Size = max_rewrites,
) -> Matches {
  substitutions = words.all_substitutions().filter(rule => query.contains(rule.from))
  var search = Search { query, max_cost, quota, substitutions }, found = Map<Spelling, Match>()
  search.add_rewrite(words, Rewrite { done: 0, written: "", cost: 0, steps: [] })
  while found.size < limit {
    cheapest = search.next_match(words) catch too_broad {
      if found.is_empty() { fail too_broad }
      return Matches { matches: found.values(), partial: true }
    }

    next = cheapest else break
    if found.has(next.spelling) { continue }
    found[next.spelling] = next
    search.add_variants(words, next)
  }

  Matches { matches: found.values() }
}

fn is_cheaper(a: Rewrite, b: Rewrite) -> Bool { a.cost < b.cost }

fn ranks_before(a: Match, b: Match) -> Bool { (a.cost, a.spelling[..]) < (b.cost, b.spelling[..]) }

// A match comes out only when no rewrite is left that could beat it or tie with it.
fn Search.next_match(edit self, words: Lexicon) -> Match? {
  while @rewrites.peek() is some(cheapest) {
    if @matches.peek() is some(best) and best.cost < cheapest.cost { break }
    rewrite = @rewrites.pop(is_cheaper) else panic("the heap has a first item")
    if @extended.add((rewrite.done, rewrite.written)) { @extend(words, rewrite) }
  }

  @matches.pop(ranks_before)
}

fn Search.extend(edit self, words: Lexicon, rewrite: Rewrite) {
  rest: Text = @query[rewrite.done..]
  if rest.decode_char(0) is some((letter, size)) {
    written = "{rewrite.written}{letter}"
    @add_rewrite(words, Rewrite { ..rewrite, done: rewrite.done + size, written })
  } else {
    @finish(words, rewrite)
  }

  for rule in @substitutions.filter(rule => rest.starts_with(rule.from)) {
    written = rewrite.written + rule.to
    gives = written + rest[rule.from.size..]
    step = Step.substitute(Substituted { from: rule.from, to: rule.to, gives, cost: rule.cost })
    @add_rewrite(words, Rewrite {
      done: rewrite.done + rule.from.size,
      written,
      cost: rewrite.cost + rule.cost,
      steps: rewrite.steps + [step],
    })
  }
}

fn Search.add_rewrite(edit self, words: Lexicon, take rewrite: Rewrite) {
  @rewrites_tried += 1
  if @rewrites_tried > @quota {
    fail Rejection(:limit, "that search is too broad, so try a lower max_cost")
  }

  if rewrite.cost <= @max_cost and words.has_prefix(rewrite.written) {
    @rewrites.push(rewrite, is_cheaper)
  }
}

// Adds the matches for a rewrite of the whole query.
fn Search.finish(edit self, words: Lexicon, rewrite: Rewrite) {
  for (spelling, form) in words.arranged_as(rewrite.written) {
    arrangements = swaps.arrangements(form.syllables)
    heard = arrangements.get(rewrite.written) else panic("the index lists only arrangements")
    cost = rewrite.cost + swap_cost * heard.swaps.size
    @add_match(Match { spelling, cost, steps: rewrite.steps + explain_swaps(heard) })
  }
}

// Adds the spellings that an editor has grouped with a match. A word's first match is its cheapest,
// so the later ones have nothing to add.
fn Search.add_variants(edit self, words: Lexicon, found: Match) {
  headword = words.form(found.spelling).headword
  if not @headwords_seen.add(headword) { return }
  for spelling in words.variants(found.spelling) {
    step = Step.variant(Variant { headword, gives: spelling, cost: variant_cost })
    @add_match(Match { spelling, cost: found.cost + variant_cost, steps: found.steps + [step] })
  }
}

fn Search.add_match(edit self, take found: Match) {
  if found.cost <= @max_cost { @matches.push(found, ranks_before) }
}

fn explain_swaps(heard: swaps.Arrangement) -> List<Step> {
  var parts = copy heard.syllables, steps = List<Step>()
  for places in heard.swaps {
    syllables: (Text, Text) = (parts[places.first], parts[places.second])
    parts.swap(places.first, places.second)
    steps.push(:swap(Swapped { syllables, gives: parts.join("-"), cost: swap_cost }))
  }

  steps
}
