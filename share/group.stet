// The three groups that members take part in.

pub table Group | one: Str      | title: Str   | description: Str {
  patients      | "a patient"   | "Patients"   | "I live with the condition."
  caregivers    | "a caregiver" | "Caregivers" | "I look after someone who has it, or I used to."
  clinicians    | "a clinician" | "Clinicians" | "I treat or support patients in my work."
}

// A number of people in each group.
pub data Headcount { patients: u32 = 0, caregivers: u32 = 0, clinicians: u32 = 0 }

pub fn Headcount.by(count: fn(Group) -> Int) -> Headcount {
  Headcount {
    patients: u32(count(:patients)),
    caregivers: u32(count(:caregivers)),
    clinicians: u32(count(:clinicians)),
  }
}

pub fn Headcount.in_group(self, group: Group) -> u32 {
  match group {
    :patients => @patients
    :caregivers => @caregivers
    :clinicians => @clinicians
  }
}

pub fn Headcount.total(self) -> Int { Int(@patients) + @caregivers + @clinicians }
