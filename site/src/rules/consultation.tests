// Follows whole consultations from the paste to the spreadsheets, beside a plain model that shares
// no code with the rules.
import csv
import json
import ./corpus { Corpus }
import ./details
import ./erasing { forget_unused }
import ./helpers { against_lanes, for_lanes, passage_of, review_of }
import ./inbox { Inbox, Words }
import ./intake { from_paste }
import ./ledger { entries_csv, entries_of, totals_csv }
import ./progress { Status, statuses_of }
import ./report { findings_of }
import ./review { Label, Review, Stance }
import ./setting_apart
import ./splitting

type Sender = ada | ben | anonymous

table Point | text: Str                           | retyped: Str {
  remove    | "Remove the parking."               | "REMOVE THE\nPARKING!!"
  keep      | "Please don't remove the parking."  | "Please don’t\n\nRemove the parking."
  hardly    | "PS Hardly remove the parking."     | "Ps hardly  remove\n\nthe parking!"
  ride      | "I ride daily."                     | "I RIDE DAILY!"
  run_on    | "Remove the parking\nI ride daily." | "REMOVE THE PARKING! i ride\ndaily."
}

// These are what `run_on` is split into. `keep` and `hardly` end as the first does, but after a
// not.
const pieces: List<Point> = [:remove, :ride]

type Points = List<Point> where 1 <= it.size <= 3
data Sent { sender: Sender, points: Points, is_retyped: Bool }
type Issue = Int where 1 <= it <= 2

type Step =
  | add(Sent)
  | correct(Sent)
  | remove
  | label(Issue, Stance)
  | unlabel(Issue)
  | no_issue
  | set_apart(is_everywhere: Bool)
  | share_again(is_everywhere: Bool)
  | mark
  | unmark
  | join(other: u8)
  | part
  | split
  | put_together

fn Sent.pasted(self) -> Text {
  text = @points.map(point => if @is_retyped { point.retyped } else { point.text }).join(" ")
  "From: {@sender.name}\n{text}\n"
}

// The number is that of the letter in which the point is set apart.
data Place { point: Point, letter: Int? }

data Model {
  letters: Map<Int, Sent> = Map(),
  added: Int = 0,
  // This has the number of each letter's respondent.
  owners: Map<Int, Int> = Map(),
  respondents: Int = 0,
  apart: List<Place> = [],
  marked: List<(Int, Point)> = [],
  verdicts: Map<Place, Map<Int, Stance>> = Map(),
  // These are the letters whose `run_on` is in pieces, and those where it was put together again.
  split: Set<Int> = Set(),
  whole: Set<Int> = Set(),
}

fn Model.points(self, id: Int) -> List<Point> {
  @letters[id].points.flat_map(it => if it == :run_on and @split.has(id) { pieces } else { [it] })
}

fn Model.can_split(self, id: Int, shared: Point) -> Bool {
  @said(id).has(:run_on)
    and not @whole.has(id)
    and not @verdicts.has(@place(id, :run_on))
    and not @marked.has((id, shared))
    and @place(id, :run_on).letter is none
    and @place(id, shared).letter is none
}

fn Model.place(self, id: Int, point: Point) -> Place {
  here = Place { point, letter: id }
  anywhere = Place { point, letter: none }
  if @apart.has(here) or @apart.has(anywhere) { here } else { anywhere }
}

fn Model.said(self, id: Int) -> List<Point> {
  @points(id).filter(point => not @marked.has((id, point)))
}

fn Model.writers(self, place: Place) -> Set<Int> {
  var found = Set<Int>()
  for id, _ in @letters {
    if not @said(id).has(place.point) or @place(id, place.point) != place { continue }
    found.add(@owners[id])
  }

  found
}

fn Model.part(edit self, id: Int) {
  @respondents += 1
  @owners[id] = @respondents
}

fn Model.put(edit self, id: Int, sent: Sent) {
  is_same = @letters.get(id)?.sender == sent.sender
  earliest = @letters.keys().first_where(other => @letters[other].sender == sent.sender)
  @letters[id] = sent
  if is_same { return }
  if sent.sender != :anonymous and earliest is some(other) {
    @owners[id] = copy @owners[other]
  } else {
    @part(id)
  }
}

fn Model.name_and_letters(self, who: Int) -> Text {
  ids = @letters.keys().filter(id => @owners[id] == who)
  named = ids.map(id => @letters[id].sender).first_where(sender => sender != :anonymous)
  name = if named is some(sender) { "{sender.name}" } else { "Unnamed (letter {ids[0]})" }
  "{name},{ids.map(id => "{id}").join(", ")}"
}

fn Model.apply(edit self, step: Step, id: Int, point: Point) {
  place = @place(id, point)
  match step {
    :add(sent) => {
      @added += 1
      @put(copy @added, sent)
    }
    :correct(sent) => @put(id, sent)
    :remove => @letters.retain((other, _) => other != id)
    :label(issue, stance) => @verdicts.get_or_insert(place, Map())[issue] = stance
    :unlabel(issue) => if @verdicts.get(place)?.has(issue) == true {
      @verdicts[place].swap_remove(issue)
      if @verdicts[place].is_empty() { @verdicts.swap_remove(place) }
    }
    :no_issue => if not @verdicts.has(place) { @verdicts[place] = Map() }
    :set_apart(is_everywhere) =>
      @apart.push(Place { point, letter: if is_everywhere { none } else { id } })
    :share_again(is_everywhere) =>
      @apart.retain(it => it != Place { point, letter: if is_everywhere { none } else { id } })
    :mark => {
      is_labelled = (@verdicts.get(place)?.size else 0) > 0
      if not is_labelled and @said(id).any(other => other != point) { @marked.push((id, point)) }
    }
    :unmark => @marked.retain(it => it != (id, point))
    :join(other) => {
      (kept, gone) = (copy @owners[id], copy @owners[@letters.keys()[Int(other) % @letters.size]])
      for _, edit who in @owners {
        if who == gone { who = kept }
      }
    }
    :part => @part(id)
    :split => if pieces.has(point) and @writers(place).size > 1 {
      @split.extend(@letters.keys().filter(letter => @can_split(letter, point)))
    }
    :put_together => if @split.has(id) {
      @split.swap_remove(id)
      @whole.add(id)
      left = @points(id)
      @apart.retain(it => it.letter != id or not pieces.has(it.point) or left.has(it.point))
    }
  }

  running_on = @letters.keys().filter(letter => @letters[letter].points.has(:run_on))
  @split.retain(letter => running_on.has(letter))
  @whole.retain(letter => running_on.has(letter))
  @marked = @marked.filter(((letter, words)) => {
    @letters.has(letter) and @points(letter).has(words) and not @said(letter).is_empty()
  })

  used = @letters.keys().flat_map(letter => @points(letter).map(it => @place(letter, it)))
  @apart.retain(it => used.any(other => other.point == it.point))
  for unused in @verdicts.keys().filter(it => not used.has(it)) { @verdicts.swap_remove(unused) }
}

fn Model.status(self, id: Int) -> Status {
  left = @said(id).map(point => @place(id, point)).filter(it => not @verdicts.has(it))
  own = left.count(it => @writers(it).size == 1)
  if own > 0 { :own_left(own) } else if left.size > 0 { :shared_left(left.size) } else { :read }
}

// Returns the rows of the two spreadsheets, without the remarks.
fn Model.rows(self) -> (List<Text>, List<Text>) {
  var totals = List<Text>(), names = List<Text>()
  for (issue, title) in [(1, "Lanes"), (2, "Trees")] {
    for stance in Stance.all {
      var copiers = Set<Int>(), authors = Set<Int>()
      for place, stances in @verdicts {
        if stances.get(issue) != stance { continue }
        writers = @writers(place)
        if writers.size > 1 { copiers.add_all(writers) } else { authors.add_all(writers) }
      }

      everyone = Set.of(copiers.keys() + authors.keys())
      both = copiers.count(who => authors.has(who))
      totals.push(
        "{title},{stance.verb},{everyone.size},{copiers.size - both},{authors.size - both},{both}"
      )
      for who in everyone {
        source = match (copiers.has(who), authors.has(who)) {
          (true, true) => "Campaign text and own words"
          (true, false) => "Campaign text only"
          else => "Own words only"
        }

        names.push("{@name_and_letters(who)},{title},{stance.verb},{source}")
      }
    }
  }

  (totals, names)
}

fn apply(step: Step, id: Int, at: Int, edit received: Inbox, edit decided: Review) {
  response = Corpus(received).responses.first_where(it => it.id == id) else panic("it's missing")
  passage = response.written[at].passage
  words = Words { letter_id: id, wording: passage.wording }
  match step {
    :add(sent) => received.add_all(from_paste(sent.pasted()))
    :correct(sent) => received.correct(id, from_paste(sent.pasted())[0])
    :remove => received.remove(id)
    :label(issue, stance) => decided.add_label(passage, Label { issue, stance })
    :unlabel(issue) => for stance in Stance.all {
      decided.remove_label(passage, Label { issue, stance })
    }
    :no_issue => decided.mark_reviewed(passage)
    :set_apart(is_everywhere) =>
      setting_apart.set_apart(edit received, passage, if is_everywhere { none } else { id })
    :share_again(is_everywhere) =>
      setting_apart.share_again(edit received, passage, if is_everywhere { none } else { id })
    :mark =>
      details.confirm(edit received, Corpus(received), decided, Map.of_pairs([(words, :details)]))
    :unmark => received.mark(words, :not_details)
    :join(other) => received.join([id, received.letters.keys()[Int(other) % received.letters.size]])
    :part => received.part(id)
    :split => splitting.split_off(edit received, Corpus(received), decided, passage)
    :put_together => splitting.put_together(edit received, Words {
      letter_id: id,
      wording: passage_of(Point.run_on.text).wording,
    })
  }

  forget_unused(edit received, edit decided)
}

test "a consultation agrees with a plain model" (post: [Sent; 3], steps: List<(Step, u8, u8)>) {
  set_time_limit(120s)
  follow(post, steps)
}

// Left to chance, few consultations would have anything to split.
test "so does one that's split early on" (
  third: Sent,
  early: [(Step, u8, u8); 2],
  steps: List<(Step, u8, u8)>,
) {
  set_time_limit(120s)
  post = [
    Sent { sender: :ada, points: [:remove, :run_on], is_retyped: false },
    Sent { sender: :ben, points: [:remove, :run_on, :keep], is_retyped: true },
    third,
  ]
  follow(post, early[..] + [(Step.split, u8(0), u8(0))] + steps)
}

// The numbers with each step pick a letter, and a sentence in it.
fn follow(post: [Sent], steps: [(Step, u8, u8)]) {
  var received = Inbox(), decided = review_of([]), model = Model {}
  received.add_all(from_paste(post.map(sent => sent.pasted()).join("")))
  for sent in post { model.apply(:add(sent), 0, :keep) }

  for (step, letter, sentence) in steps {
    if step is :remove and model.letters.size == 1 { continue }
    id = model.letters.keys()[Int(letter) % model.letters.size]
    at = Int(sentence) % model.points(id).size
    apply(step, id, at, edit received, edit decided)
    model.apply(step, id, model.points(id)[at])

    saved = json.encode(received) + json.encode(decided)
    for (point, word) in [(Point.keep, "please"), (Point.hardly, "hardly")] {
      expect saved.lower_ascii().contains(word)
        == model.letters.any((_, sent) => sent.points.has(point))
    }

    expect saved.lower_ascii().contains("daily")
      == model.letters.any((_, sent) => sent.points.has(:ride) or sent.points.has(:run_on))

    letters = Corpus(received)
    findings = findings_of(letters, decided)
    (totals, names) = model.rows()
    expect statuses_of(letters, decided)
      == Map.of(model.letters.keys(), it => (it, model.status(it)))
    expect totals_csv(findings).lines()[1..].map(row => Text(row)) == totals
    listed = csv.rows(entries_csv(entries_of(letters, findings)), ',')[1..]
      .map(row => "{row[0]},{row[5]},{row[1]},{row[2]},{row[3]}")
    expect listed.sorted() == names.sorted()
  }
}

test "a thousand letters are all counted and named, and each waits for its postscript" {
  var pasted = ""
  for n in 1..=1000 {
    point = if n % 4 == 0 { "Do not build it." } else { "Build it." }
    pasted.add("From: Resident {n}\n{point}\n\nPS I live at number {n}.\n")
  }

  var received = Inbox()
  received.add_all(from_paste(pasted))
  letters = Corpus(received)
  decided = review_of([("Build it.", for_lanes), ("Do not build it.", against_lanes)])
  findings = findings_of(letters, decided)
  expect totals_csv(findings).lines()[1..3]
    == ["Lanes,Supports,750,750,0,0", "Lanes,Objects,250,250,0,0"]
  expect entries_of(letters, findings).sorted_by(it => it.letter_id).map(it => it.name)
    == List.filled_by(1000, i => "Resident {i + 1}")
  expect statuses_of(letters, decided).values() == List.filled(1000, Status.own_left(1))
}
