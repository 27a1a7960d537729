// The review that ends a certificate once it has lost its grounds, because a batch that it rests on
// has been moved or the recent figure has fallen below its days. Nothing here saves anything.
// changes.stet calls it whenever a batch is completed or corrected.
part of state

// The crops of those of these batches that are now complete. While a batch is running, nothing in
// it may show on a link, which a judge might hold.
fn State.crops_to_review(self, batches: [Int]) -> List<Crop> {
  claim every crop: Crop {
    result.has(crop)
      == any batch in batches { not @has_standing(batch) and @is_of_crop(batch, crop) }
  }

  batches
    .filter(batch => not @is_running(batch))
    .filter_map(batch => @batches.get(batch)?.label.crop())
}

// Returns the whole table, in which each of these crops' certificates has ended if it has lost its
// grounds. That goes for one outside its dates too, since the clock may be wrong.
fn State.certificates_once_reviewed(self, crops: [Crop]) -> Certificates {
  claim result.has_same_origin(@certificates)
  claim every code: Text {
    if crops.any(crop => @is_due_to_end(code, crop)) {
      @is_ending_of(code, result.row(code))
    } else {
      result.row(code) == @certificates.row(code)
    }
  }

  var certificates = copy @certificates
  to_end = @review(crops)
  for done, (code, ended) in to_end {
    invariant every other: Text {
      if to_end[..done].any(it => it.0 == other) {
        @is_ending_of(other, certificates.row(other))
      } else {
        certificates.row(other) == @certificates.row(other)
      }
    }

    certificates.put(code, copy ended)
  }

  certificates
}

// Those of the review's certificates that are valid now, and so need a warning before they end.
fn State.valid_at_stake(self, crops: [Crop], now: Moment) -> List<(Text, Certificate)> {
  claim every code: Text {
    result.any(it => it.0 == code)
      == (@has_valid_certificate(code, now) and crops.any(crop => @is_due_to_end(code, crop)))
  }

  today = @day.at(now).date
  @review(crops).filter(((_, ended)) => ended.is_in_date(today))
}

// Returns just the certificates that have to end, as they will then be.
fn State.review(self, crops: [Crop]) -> List<(Text, Certificate)> {
  claim every (code, ended) in result {
    crops.any(crop => @is_due_to_end(code, crop)) and @is_ending_of(code, ended)
  }

  claim every code: Text {
    if crops.any(crop => @is_due_to_end(code, crop)) { result.any(it => it.0 == code) }
  }

  // A crop may have very many certificates, so this goes through them once, however many of its
  // batches the change touches.
  distinct = Set.of(crops).keys()
  prove every crop in crops { distinct.has(crop) }
  distinct.flat_map(crop => @review_crop(crop))
}

fn State.review_crop(self, crop: Crop) -> List<(Text, Certificate)> {
  claim every (code, ended) in result { @is_due_to_end(code, crop) and @is_ending_of(code, ended) }
  claim every code: Text {
    if @is_due_to_end(code, crop) { result.any(it => it.0 == code) }
  }

  unended = @unended_for(crop)
  if unended.is_empty() { return [] }
  (batches, figure) = (@batch_numbers(crop), @recent_days(crop))
  unended.filter_map(((code, issued)) => {
    (code, Certificate { ..issued, ending: try reason_to_end(issued, batches, figure) })
  })
}

// `batches` and `figure` are those that its crop has now.
fn reason_to_end(issued: Certificate, batches: Set<Int>, figure: Int?) -> certificate.Ending? {
  if issued.batches.first_where(batch => not batches.has(batch)) is some(batch) {
    return :moved(batch)
  }

  days = figure else panic("the batches that it rests on are enough for a figure")
  if days < issued.statement.days { :figure_fell(days) } else { none }
}

// ## What a review reads

// This crop's certificates that haven't ended, with their codes.
fn State.unended_for(self, crop: Crop) -> List<(Text, Certificate)> {
  claim every (code, issued) in result {
    @certificates.row(code) == issued and issued.ending is none and issued.is_for(crop)
  }

  claim every code: Text {
    if @certificates.row(code) is some(issued) and issued.ending is none and issued.is_for(crop) {
      result.has((code, issued))
    }
  }

  @certificates.all_with_key(it => it.unended, crop).to_list()
}

fn State.batch_numbers(self, crop: Crop) -> Set<Int> {
  claim every number: Int { result.has(number) == @is_of_crop(number, crop) }

  Set.of(@crop_batches(crop).map(((number, _)) => number))
}

fn State.recent_days(self, crop: Crop) -> Int? {
  claim every days: Int {
    @recently_reached(crop, days) == (result is some(figure) and days <= figure)
  }

  vases = @outcomes(crop)
  proof recent.ignores_order(vases, @outcomes_of(crop))
  recent.figure_for(vases)?.days
}
