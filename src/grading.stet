// What follows once there are grades. It's worked out once, from the loaded files alone, and both
// the screen and the saved file go by it.
import ./due { Due }
import ./finals { Entry }
import ./grades { Scale }
import ./sheet { Thirds }
import ./slips { MeanGap }
import ./study { Standing, Study }
import ./swaps { Swap }

pub type Grading {
  pub readonly scale: Scale,
  // These are on the total, and in the order of the sheet's markers.
  pub readonly standings: List<Standing>,
  pub readonly mean_gap: MeanGap,
  // Every essay's proposal, which was made without the third readings.
  pub readonly dues: ProofOnly<List<Due?>>,
  // The essays that are due a third reading, or have one.
  pub readonly entries: List<Entry>,
  // This is only warned of, and changes nothing else.
  pub readonly swap: Swap?,
}

pub spec fn is_true(grading: Grading, study: Study, thirds: Thirds) -> Bool {
  essays = study.sheet.essays
  study.standings() returns _
    and grading.standings == study.standings()
    and slips.is_mean_gap(grading.mean_gap, essays)
    and due.are_found(grading.dues, essays, grading.standings, grading.scale)
    and finals.lists(grading.entries, essays, grading.dues, thirds, grading.scale)
    and swaps.is_found(grading.swap, essays, grading.scale)
}

pub fn Grading.new(
  study: Study,
  standings: [Standing],
  mean_gap: MeanGap,
  scale: Scale,
  thirds: Thirds,
) -> Grading {
  proved require study.standings() returns _ and standings == study.standings()
  proved require slips.is_mean_gap(mean_gap, study.sheet.essays)

  claim result.scale == scale and is_true(result, study, thirds)

  essays = study.sheet.essays
  dues = due.find(essays, standings, scale)
  Grading {
    scale,
    standings: copy standings,
    mean_gap,
    dues: proof_only(dues),
    entries: finals.list(essays, dues, thirds, scale, mean_gap),
    swap: swaps.find(essays, scale),
  }
}
