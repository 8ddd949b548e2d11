// A railway line's bank, for tests. Its codes happen to be printable.
import ./bank { Bank }
import ./fragment { Fragment }

const codes: List<(Text, Text)> = [
  ("まもなく", "C0UP@EEUAETQ@Q"),
  ("に", "eZQDE@UQDETAADE"),
  ("発", "tREDDP@@QQAQU@UQ"),
  ("停車駅は", "hVDPDTT@DD@PQQTPD"),
  ("です", "E=PAAA@ADTTD@AAQAP"),
  ("3番線", ";XQDTPAEAT@UUT@TETU"),
  ("12番線", "CdUTAUQP@@DDQU@TTD@U"),
  ("9時", "Dg@UA@AEP@DAT@PU@TPDD"),
  ("0時", "LdDQEATTEDUPQ@TUDT@DQT"),
  ("1時", "`dQUE@ADAE@DPDUUUAPDUEU"),
  ("23時", "N@@TAAA@PQAUQ@TEATEQDQQE"),
  ("5分", "=2QAAPUTQUUP@E@PEQP@@QPDD"),
  ("10分", "tRPEQUTQPTPUQPUT@TP@DA@AE@"),
  ("59分", "HpPUTUU@UEDEQQDUDAD@AQ@E@DD"),
  ("新宿", "lfTEEDUUQEEQTDA@PUAPQPQQAPD@"),
  ("中野", "V5D@PEDUTEQDUEU@D@DDAE@AAQQUA"),
  ("よつや", "FSDUEU@TA@@EUTEEDE@@PDDQPDAQA@"),
  ("じんぼう", ";AQTTQUA@QTUAQ@QATPUPUADEQ@PDA@"),
  ("と", "VeTAQ@EA@@UUEDQUUDPPQAQAAT@E@UTD"),
  ("遅れ", "T[@@@P@@T@AE@UTUQAUTUAE@Q@UQTEPDE"),
  ("+5", "uR@ETT@QTTEDPQA@QEQTPU@@TUT@UATADD"),
]

pub fn line_bank() -> Bank {
  fragments = Map.of(codes, ((name, text)) => {
    (name, Fragment.from_bytes(text.bytes) else panic("these codes end at rest"))
  })

  Bank { rate: 10_000, fragments }
}
