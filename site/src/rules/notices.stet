// The words of the notices about an audit as a whole, for the page and for the Markdown. A warning
// that the interview's answers conflict is chosen by those answers, so interview.stet has its
// words.
import ./audit { Samples }

pub const unreadable_notice = "The saved audit couldn't be read, so this one starts blank."
pub const example_notice = "This began as the example, so its answers may be imaginary."
pub const no_jump_notice = "Jumping to an item by typing wasn't checked with these labels."

pub fn sample_notice(samples: Samples) -> Str {
  claim mentions_just(result, samples)

  match samples {
    :name_only => "These steps use a sample name."
    :items_only => "These steps name sample items."
    :name_and_items => "These steps use a sample name and sample items."
  }
}

// The same notice, as the Markdown's “Labels” line has it.
pub fn labels_notice(samples: Samples) -> Str {
  claim mentions_just(result, samples)

  match samples {
    :name_only => "The steps use a sample name, and not the client's."
    :items_only => "The steps name sample items, and not the client's."
    :name_and_items => "The steps use a sample name and sample items, and not the client's."
  }
}

// The notice mentions each label that's a sample, and no other.
spec fn mentions_just(notice: Str, samples: Samples) -> Bool {
  notice.contains("sample name") == (samples != :items_only)
    and notice.contains("sample items") == (samples != :name_only)
}
