import ./party

// The options of a select that picks a family, by its id.
pub view FamilyOptions() {
  for family in party.families { <option value={family.id}>{family.name}</option> }
}
