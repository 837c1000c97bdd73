# When the Turbines Fell Quiet

A command that separates turbine noise from the background in wind farm logs. See SPEC.md.
