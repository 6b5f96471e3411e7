// What a run has to do, once the command line and its files have been checked.
pub module

import hub/descriptors { Layout }
import ./suite { Suite }

pub data Plan { suite: Suite, layout: Layout, transcripts: Path, jobs: Size, timeout: Duration }
