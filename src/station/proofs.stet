// What still holds wherever a station is killed.
part of station

// `Register.intend` establishes the first two conditions, and this shows that burning keeps them.
// So `no_serial_is_valid_on_two_boards` applies wherever a station is killed.
pub proof fn register_accounts_for_a_killed_board(
  register: Register,
  image: Image,
  record: Record,
  torn: Memory,
) {
  require accounts_for(register, image), register.serial_of(image.chip) == record.serial
  require plan.is_torn_step(image.memory, record, torn)

  claim accounts_for(register, Image { chip: image.chip, memory: torn })

  plan.kill_never_presents_a_wrong_record(image.memory, record, torn)
}

// `save_intention` establishes the first two conditions here too. So the next run's `intend`
// accepts whatever a kill has left, and `confirm` accepts the board that the last step leaves.
pub proof fn killed_board_can_be_recovered(
  register: Register,
  image: Image,
  record: Record,
  torn: Memory,
) {
  require is_recoverable(register, image), register.serial_of(image.chip) == record.serial
  require plan.is_torn_step(image.memory, record, torn)

  claim is_recoverable(register, Image { chip: image.chip, memory: torn })

  register_accounts_for_a_killed_board(register, image, record, torn)
  stays_recoverable(register, image, Image { chip: image.chip, memory: torn })
}
