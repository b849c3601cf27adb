import ./family_options { FamilyOptions }
import ./form_field { FormField }
import ./line_draft { LineDraft }
import ./party

// The name, amount and payer of a new line. The fields' ids begin with "new-" and then `form`.
pub view DraftFields(
  form: Str,
  edit draft: LineDraft,
  name_label: Str,
  example: Str,
  payer_label: Str,
) {
  <label class="draft-name">
    {name_label}
    <FormField id="new-{form}-name" placeholder={example} text={edit @draft.name}/>
  </label>
  <label>
    "Amount"
    <FormField
      id="new-{form}-amount"
      inputmode="decimal"
      placeholder={party.currency.format(0)}
      text={edit @draft.amount}
    />
  </label>
  <label>
    {payer_label}
    <select id="new-{form}-payer" value={edit @draft.payer}>
      <option value="">"Choose…"</option>
      <FamilyOptions/>
    </select>
  </label>
}
