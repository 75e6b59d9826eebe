// How projects and students' interests are classified.
pub table Area     | label: Str {
  astrophysics     | "Astrophysics"
  particles        | "Particles and nuclei"
  condensed_matter | "Condensed matter"
  quantum          | "Quantum information"
  optics           | "Atoms and optics"
  plasmas          | "Plasmas and fluids"
  biophysics       | "Biophysics"
  climate          | "Earth and climate"
  gravitation      | "Gravitation"
  other            | "Other"
}

pub table Method | label: Str {
  experiment     | "Experiment"
  observation    | "Observation"
  theory         | "Theory"
  computation    | "Computation"
}
