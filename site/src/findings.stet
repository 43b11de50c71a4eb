// The column beside the views, which says what the labels amount to.
import ./advice_view { NextStep }
import ./answers { Answers }
import ./growing
import ./report_view { BoneTable, TallyBar }

pub view Findings() {
  <aside class="findings" aria-label="Findings">
    <NextStep/>
    if growing.separation is some(separation) {
      <section class="report" class.stale={growing.is_busy} aria-label="Report">
        <BoneTable bones={separation.report.bones}/>
        <TallyBar tally={separation.report.tally}/>
      </section>
      <Answers/>
    }
  </aside>
}
