expect TrayName.of("north-7_b") is not none
  and TrayName.of("../x") is none
  and TrayName.of("") is none
