// The farm's settings.
import settings
import ./planning/cage { SampleLife, max_sample_life }

pub data Policy { sample_life: SampleLife }

pub fn from_settings() -> Policy {
  Policy { sample_life: settings.int("SAMPLE_LIFE_DAYS", 1, max_sample_life) else 14 }
}

pub fn sample_life() -> SampleLife { settings.Given<Policy>.get().sample_life }
