// What a coordinator is asked before they erase a question from a list, or a merged suggestion.
import widgets/dialog
import ../../share/question { erased_in_place_text, erasure_notice, isolated }

// `noun` is what to call it, and `what_stays` is a sentence about all that it keeps.
pub fn confirm_erasure(noun: Str, text: Str, what_stays: Str) -> Bool {
  await dialog.confirm(
    "Erase this {noun} for having personal details?",
    detail: "“{isolated(text)}” will become “{erased_in_place_text}” {what_stays} {erasure_notice}",
    accept: "Yes, erase it",
    decline: "Keep it",
    is_destructive: true,
  )
}
