// Each tunnel has two events. A race is won by speed, and a trial by leapfrogging.

pub table Event | label: Str {
  race          | "Race"
  trial         | "Trial"
}
