// The zooms that were set by hand. The first three stages share one, and the survey has its own.
import ./stage { Stage }

pub type Zooms { first_stages: Size? = none, survey: Size? = none }

pub fn Zooms.new() -> Zooms { Zooms {} }

// Returns none while the map follows the steps by itself.
pub fn Zooms.get(self, stage: Stage) -> Size? {
  if stage is :surveying { @survey } else { @first_stages }
}

pub fn Zooms.set(edit self, stage: Stage, zoom: Size?) {
  if stage is :surveying { @survey = zoom } else { @first_stages = zoom }
}

// The survey starts on the whole field each time that it's opened.
pub fn Zooms.change_stage(edit self) { @survey = none }
