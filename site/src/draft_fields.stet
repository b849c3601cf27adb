import ./family_options { FamilyOptions }
import ./form_field { FormField }
import ./forms { Form }
import ./line_draft { LineDraft }
import ./party

// The name, amount and payer of a new line.
pub view DraftFields(
  form: Form,
  edit draft: LineDraft,
  name_label: Str,
  example: Str,
  payer_label: Str,
) {
  <label class="draft-name">
    {name_label}
    <FormField id={form.id_of(:name)} placeholder={example} text={edit @draft.name}/>
  </label>
  <label>
    "Amount"
    <FormField
      id={form.id_of(:amount)}
      inputmode="decimal"
      placeholder={party.currency.format(0)}
      text={edit @draft.amount}
    />
  </label>
  <label>
    {payer_label}
    <select id={form.id_of(:payer)} value={edit @draft.payer}>
      <option value="">"Choose…"</option>
      <FamilyOptions/>
    </select>
  </label>
}
