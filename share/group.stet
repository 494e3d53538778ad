// The three groups that members take part in.

pub table Group | one: Str      | title: Str   | description: Str {
  patients      | "a patient"   | "Patients"   | "I live with the condition."
  caregivers    | "a caregiver" | "Caregivers" | "I look after someone who has it, or I used to."
  clinicians    | "a clinician" | "Clinicians" | "I treat or support patients in my work."
}
