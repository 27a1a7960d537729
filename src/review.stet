// The review that ends a certificate once it has lost its grounds, because a batch that it rests on
// has been moved or the recent figure has fallen below its days. Nothing here saves anything.
// changes.stet calls it whenever a batch is completed or corrected.
part of state

// The labels of those of these batches that are now complete. While a batch is running, nothing in
// it may show on a link, which a judge might hold.
fn State.complete_labels(self, batches: [Int]) -> List<Label> {
  claim every label: Label {
    result.has(label)
      == any batch in batches { not @has_standing(batch) and @label_of(batch) == label }
  }

  batches.filter(batch => not @is_running(batch)).filter_map(batch => @batches.get(batch)?.label)
}

// Returns the certificates with each one ended that's for the grower and variety of one of these
// labels, and has lost its grounds. That goes for one outside its dates too, since the clock may be
// wrong.
fn State.certificates_once_reviewed(self, labels: [Label]) -> Certificates {
  claim result.has_same_origin(@certificates)
  claim every code: Text {
    if labels.any(label => @is_due_to_end(code, label)) {
      @is_ending_of(code, result.row(code))
    } else {
      result.row(code) == @certificates.row(code)
    }
  }

  var certificates = copy @certificates
  to_end = @review(labels)
  for done, (code, ended) in to_end {
    invariant every other: Text {
      if to_end[..done].any(it => it.0 == other) {
        @is_ending_of(other, certificates.row(other))
      } else {
        certificates.row(other) == @certificates.row(other)
      }
    }

    certificates.put(code, copy ended)
  }

  certificates
}

// Those of the review's certificates that are valid now, and so need a warning before they end.
fn State.valid_at_stake(self, labels: [Label], now: Moment) -> List<(Text, Certificate)> {
  claim every code: Text {
    result.any(it => it.0 == code)
      == (@is_valid_at(code, now) and labels.any(label => @is_due_to_end(code, label)))
  }

  today = @day.at(now).date
  @review(labels).filter(((_, ended)) => ended.is_in_date(today))
}

// Returns just the certificates that have to end, as they will then be.
fn State.review(self, labels: [Label]) -> List<(Text, Certificate)> {
  claim every (code, ended) in result {
    labels.any(label => @is_due_to_end(code, label)) and @is_ending_of(code, ended)
  }

  claim every code: Text {
    if labels.any(label => @is_due_to_end(code, label)) { result.any(it => it.0 == code) }
  }

  one_for_each_crop(labels).flat_map(label => @review_crop(label))
}

// The certificates for this label's grower and variety that have to end, as they will then be.
fn State.review_crop(self, label: Label) -> List<(Text, Certificate)> {
  claim every (code, ended) in result { @is_due_to_end(code, label) and @is_ending_of(code, ended) }
  claim every code: Text {
    if @is_due_to_end(code, label) { result.any(it => it.0 == code) }
  }

  unended = @unended_for(label)
  if unended.is_empty() { return [] }
  (batches, figure) = (@crop_batches(label), @recent_days(label))
  unended.filter_map(((code, issued)) => {
    (code, Certificate { ..issued, ending: try reason_to_end(issued, batches, figure) })
  })
}

// `batches` and `figure` are those that its grower now has for its variety.
fn reason_to_end(issued: Certificate, batches: Set<Int>, figure: Int?) -> certificate.Ending? {
  if issued.batches.first_where(batch => not batches.has(batch)) is some(batch) {
    return :moved(batch)
  }

  days = figure else panic("the batches that it rests on are enough for a figure")
  if days < issued.statement.days { :figure_fell(days) } else { none }
}

// ## What a review reads

// A crop may have very many certificates, so a change goes through them once, however many of its
// batches the change touches.
fn one_for_each_crop(labels: [Label]) -> List<Label> {
  claim every label in result { labels.has(label) }
  claim every label in labels {
    any kept in result { kept.crop() == label.crop() }
  }

  Map.of(labels, label => (label.crop(), label)).values()
}

// The certificates for this label's grower and variety that haven't ended, with their codes.
fn State.unended_for(self, label: Label) -> List<(Text, Certificate)> {
  claim every (code, issued) in result {
    @certificates.row(code) == issued and issued.ending is none and label.matches(issued)
  }

  claim every code: Text {
    if @certificates.row(code) is some(issued) and issued.ending is none and label.matches(issued) {
      result.has((code, issued))
    }
  }

  @certificates.all_with_key(it => it.unended, label.crop()).to_list()
}

// The numbers of the batches that have this label's grower and variety.
fn State.crop_batches(self, label: Label) -> Set<Int> {
  claim every issued: Certificate {
    if label.matches(issued) {
      every number: Int {
        result.has(number) == (@label_of(number) is some(other) and other.matches(issued))
      }
    }
  }

  batches = @variety_batches(Results { grower_id: label.grower_id }, label.variety_key())
  Set.of(batches.map(((number, _)) => number))
}

fn State.recent_days(self, label: Label) -> Int? {
  claim every key: (Flower, Text) {
    if label.is_of(key) {
      every days: Int {
        @recently_reached(label.grower_id, key, days) == (result is some(figure) and days <= figure)
      }
    }
  }

  key = label.variety_key()
  vases = @outcomes(Results { grower_id: label.grower_id }, key)
  proof recent.ignores_order(vases, @outcomes_of(label.grower_id, key))
  recent.figure_for(vases)?.days
}
