// The block that's on the bench. The heavy work is done in a worker, so that the page stays lively.
import worker
import ./scan { Scan }

pub var scan: Scan? = none

task load_scan { @scan = await worker.run(() => Scan.of(1)) }
