import ../rules/booking { position_count, position_name }

// The choices for a select that's tied to a Position.
pub view PositionOptions() {
  for position in 0..position_count {
    <option value={position}>{position_name(position)}</option>
  }
}
