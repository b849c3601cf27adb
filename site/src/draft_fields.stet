import ./family_options { FamilyOptions }
import ./line_draft { LineDraft }
import ./party

// The name, amount and payer of a new line. The fields' ids begin with "new-" and then `form`.
pub view DraftFields(
  form: Str,
  edit draft: LineDraft,
  name_label: Str,
  example: Str,
  payer_label: Str,
) {
  <label class="draft-name">
    {name_label}
    <input id="new-{form}-name" autocomplete="off" placeholder={example} value={edit @draft.name}/>
  </label>
  <label>
    "Amount"
    <input
      id="new-{form}-amount"
      autocomplete="off"
      inputmode="decimal"
      placeholder={party.currency.format(0)}
      value={edit @draft.amount}
    />
  </label>
  <label>
    {payer_label}
    <select id="new-{form}-payer" value={edit @draft.payer}>
      <option value="">"Choose…"</option>
      <FamilyOptions/>
    </select>
  </label>
}
