// Reads files into one bank. Whatever can't be used is reported, and kept as a comment.
import unicode
import ./clusters { Cluster, Doubt, Entry }
import ./conventions { Conventions }
import ./cut_lines
import ./decoding { Decoded, Encoding }
import ./drafts { Flaw }
import ./lines { Line }
import ./passage { Passage }
import ./pointing
import ./question { Group, Question, has_no_repeats, uses, uses_in }
import ./reading { File, Outcome, Reading }
import ./stars
import ./strays

// `topic` is for the questions above any heading.
pub data Source { name: Text, topic: Text, decoded: Decoded }

pub data FileSummary { name: Text, encoding: Encoding, conventions: Conventions, questions: Int }

pub data Bank {
  groups: List<Group> = [],   // Each topic's groups are together.
  comments: List<Text> = [],  // These are whole lines, with their prefix.
  files: List<FileSummary> = [],
  warnings: List<Text> = [],
  flawed: Int = 0,  // This counts the questions that were set aside, apart from plain repeats.
}

// Two questions with the same fingerprint differ only in the order of their choices.
pub data Fingerprint { passage: Passage?, stem: Text, choices: List<Text> }
data Original { location: Text, answers: List<Text> }

data Reader {
  bank: Bank = Bank {},
  topics: Map<Text, Text> = Map(),      // Each name is stored as it was first spelled.
  passages: Map<Passage, Int> = Map(),  // The value is the index of the passage's group.
  originals: Map<Fingerprint, Original> = Map(),
  file: Text = "",
  doubts: List<Doubt> = [],  // These are about the current file.
}

pub fn read(sources: [Source]) -> Bank {
  claim has_no_repeats(result.groups)

  var reader = Reader {}
  for source in sources { reader.add_file(source) }

  groups = reader.bank.groups.group_by(group => group.topic).values().flatten()
  Bank { ..reader.bank, groups: numbered(groups) }
}

fn numbered(take groups: List<Group>) -> List<Group> {
  claim has_no_repeats(result)

  var last = 0
  for at, edit group in groups {
    invariant every number: Int {
      uses(groups[..at], number) == if 1 <= number <= last { 1 } else { 0 }
    }

    number_from(edit group, last + 1)
    last += group.questions.size
  }

  groups
}

fn number_from(edit group: Group, first: Int) {
  claim group.questions.size == (old group).questions.size
  claim every number: Int {
    uses_in(group, number) == if first <= number < first + group.questions.size { 1 } else { 0 }
  }

  for at, edit asked in group.questions {
    invariant every number: Int {
      group.questions[..at].count(other => other.number == number)
        == if first <= number < first + at { 1 } else { 0 }
    }

    asked.number = first + at
  }
}

pub fn topic_key(name: Str) -> Text { unicode.name_key(name) }

pub fn fingerprint_of(asked: Question, shared_text: Passage?) -> Fingerprint {
  choices = asked.choices.map(choice => choice.meaning(asked.choices))
  Fingerprint { passage: shared_text, stem: asked.stem, choices: choices.sorted() }
}

pub fn Bank.numbers_by_fingerprint(self) -> Map<Fingerprint, Int> {
  var numbers = Map<Fingerprint, Int>()
  for group in @groups {
    for asked in group.questions { numbers[fingerprint_of(asked, group.passage)] = asked.number }
  }

  numbers
}

fn Reader.add_file(edit self, source: Source) {
  @file = source.name

  // It's taken apart so that the sections are freed before the bank grows.
  File { comments, conventions: habits, sections, clustered } =
    take reading.read(source.decoded.lines, source.topic)
  @bank.comments.append(comments)
  @doubts = clustered.doubts + cut_lines.find(sections)
  for stray in strays.find(sections) {
    @doubts.push(Doubt { line: stray.lines[0], message: stray.message() })
  }

  for unused in clustered.unused {
    if unused.any(line => line.kind is :lettered(_) or stars.marks_answer(line)) {
      @bank.flawed += 1
      @set_aside(unused, "this is set aside: it has choices or an answer, but no question number")
    } else {
      @set_aside(unused, "this text isn't part of any question or passage")
    }
  }

  known = @originals.size
  for cluster in clustered.clusters { @add_cluster(cluster, reading.questions_in(cluster, habits)) }

  for doubt in @doubts.sorted_by(doubt => doubt.line) {
    @bank.warnings.push("{@file}:{doubt.line}: {doubt.message}")
  }

  @bank.files.push(FileSummary {
    name: source.name,
    encoding: source.decoded.encoding,
    conventions: habits,
    questions: @originals.size - known,
  })
}

// `readings` has one for each of the cluster's entries.
fn Reader.add_cluster(edit self, cluster: Cluster, take readings: List<Reading>) {
  for at, entry in cluster.entries { @doubt_question(entry, readings[at].doubts) }

  if cluster.shows_answer() {
    @bank.flawed += cluster.entries.size
    @set_aside(
      cluster.passage_lines + cluster.entries.flat_map(entry => entry.lines),
      "this passage and its questions are set aside: {Flaw.shown_answer.message}",
    )
    return
  }

  var questions = List<Question>()
  for at, each_reading in take readings {
    if @usable(cluster.entries[at], cluster, each_reading.outcome) is some(asked) {
      questions.push(asked)
    }
  }

  if questions.size < cluster.entries.size and cluster.passage is not none {
    @keep(cluster.passage_lines, "this is the passage for what was set aside just above")
  }

  if questions.is_empty() { return }

  // Two bare headings may be alike, and still be for different pictures.
  if cluster.passage is some(text) and not pointing.is_bare_heading(text) {
    index = copy @passages.get_or_insert(text, @bank.groups.size)
    if edit @bank.groups.get(index) is some(earlier) {
      earlier.questions.append(questions)
      return
    }
  }

  topic = copy @topics.get_or_insert(topic_key(cluster.topic), cluster.topic)
  @bank.groups.push(Group { topic, passage: cluster.passage, questions })
}

fn Reader.doubt_question(edit self, entry: Entry, doubts: [Text]) {
  for doubt in doubts {
    message = "question {entry.prefix.number}: {doubt}"
    @doubts.push(Doubt { line: entry.lines[0].number, message })
  }
}

// Why a question is set aside. A plain repeat is no flaw, so it doesn't change the exit code.
data Rejection { reason: Text, is_flaw: Bool = true }

// Returns none if the question is set aside.
fn Reader.usable(edit self, entry: Entry, cluster: Cluster, take outcome: Outcome) -> Question? {
  claim if cluster.lacks_passage or entry.depends_on is not none { result is none }

  // The teacher is told about each question that isn't used.
  claim if result is none {
    any doubt in @doubts { doubt.line == entry.lines[0].number }
  }

  @admit(entry, cluster, outcome) catch rejection {
    if rejection.is_flaw { @bank.flawed += 1 }
    @set_aside(entry.lines, "question {entry.prefix.number} is set aside: {rejection.reason}")
    return none
  }
}

fn Reader.admit(edit self, entry: Entry, cluster: Cluster, take outcome: Outcome) -> Question {
  claim if cluster.lacks_passage or entry.depends_on is not none { fails }

  draft = match take outcome {
    :fit(found) => found
    :unfit(flaw) => fail Rejection { reason: flaw.message }
  }

  if entry.depends_on is some(number) {
    fail Rejection { reason: "its passage is in question {number}, which is set aside" }
  }

  if cluster.lacks_passage {
    pointer = cluster.passage_lines[0].number
    fail Rejection { reason: "line {pointer} refers to an earlier passage, which is missing" }
  }

  @add_original(draft.question, cluster.passage, line: entry.lines[0].number)
  @doubt_question(entry, draft.doubts)
  draft.question
}

// Fails if the question is a repeat.
fn Reader.add_original(edit self, asked: Question, shared_text: Passage?, line: Int) {
  right = asked.choices.filter(choice => choice.is_correct)
  answers = right.map(choice => choice.meaning(asked.choices)).sorted()
  fingerprint = fingerprint_of(asked, shared_text)
  if @originals.get(fingerprint) is some(original) {
    differs = original.answers != answers
    difference = if differs { ", with a different answer" } else { "" }
    fail Rejection { reason: "it repeats {original.location}{difference}", is_flaw: differs }
  }

  @originals[fingerprint] = Original { location: "{@file}:{line}", answers }
}

fn Reader.set_aside(edit self, typed: [Line], reason: Str) {
  @doubts.push(Doubt { line: typed[0].number, message: reason })
  @keep(typed, reason)
}

fn Reader.keep(edit self, typed: [Line], reason: Str) {
  texts = ["", "{@file}:{typed[0].number}: {reason}"].list() + typed.map(line => line.indented())
  for text in texts {
    @bank.comments.push("{lines.comment_mark} {text}".trim_end())
  }
}
