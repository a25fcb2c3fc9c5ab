// Reads one file, from its lines to its questions, whether it's a bank or an earlier test's copy.
import ./choice_lines { Tail }
import ./clusters { Cluster, Clustered, Entry }
import ./conventions { Conventions }
import ./drafts { Draft, Flaw }
import ./lines
import ./sections { Section }

pub data File {
  comments: List<Text>,  // These are whole lines, with their prefix.
  conventions: Conventions,
  sections: List<Section>,
  clustered: Clustered,
}

// `first_topic` is for the questions above any heading.
pub fn read(texts: [Text], first_topic: Str) -> File {
  var typed = lines.read_all(texts)
  comments = typed.filter(line => line.kind is :comment).map(line => line.text)
  typed.retain(line => line.kind is not :comment)

  habits = conventions.recognize(typed)
  parts = sections.split(typed, habits)
  clustered = clusters.gather(parts, first_topic)
  File { comments, conventions: habits, sections: parts, clustered }
}

pub type Outcome = fit(Draft) | unfit(Flaw)

// The teacher is told of these doubts whatever the outcome is.
pub data Reading { outcome: Outcome, doubts: List<Text> }

// Returns one for each of the cluster's entries.
pub fn questions_in(cluster: Cluster, habits: Conventions) -> List<Reading> {
  (context, shows_answer) = (cluster.context(), cluster.shows_answer())
  cluster.entries.map(entry => {
    sorted = choice_lines.sort_out(entry.lines, habits)
    outcome: Outcome = if shows_answer {
      :unfit(:shown_answer)
    } else {
      outcome_of(entry, sorted.tail, context, habits)
    }

    Reading { outcome, doubts: sorted.last_choice_doubts }
  })
}

fn outcome_of(entry: Entry, tail: Tail, context: Str, habits: Conventions) -> Outcome {
  draft = drafts.read(entry.prefix, entry.lines, tail, context, habits) catch flaw {
    return :unfit(flaw)
  }

  :fit(draft)
}
