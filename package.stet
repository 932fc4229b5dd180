stet 56 sha384:658c0ceddce032c2ec93ad0d6c2df790ca35b82e3f3ce2910de0543e517042ed50e513aa28f6096ac7d51be6bb79e9c1

// All that this program may access. If its code needs more, stet check says what to add.
limits src/main.stet
  may listen on ($HOST or 127.0.0.1):($PORT or 8080)
  may connect to $SMTP
  may read $BACKUP_SENT
  // `including` lets an operator link a subfolder to another disk, which they name in MORE_DATA.
  may edit ($DATA or data) including $MORE_DATA
  nobody may use saved_state.Tx.skip_proof  // That would let a change off the proof of the rules.

// The sites that the page may load from or send to. It checks each address against this as it runs (stet doc NEEDS, Pages).
limits site
  may connect to self
  // By itself, this hides all but one page of rows.
  only site/src/tables may use extra/data_table.Table
  // By itself, a change that's made again after a lost reply may be answered without being made.
  // site/src/lost_replies.stet sees to that. Stet keeps no answer for signing in or a password.
  only site/src/changes, site/src/lost_replies, site/src/account_screen, site/src/reset_screens, site/src/sign_in may use Server.mutations

ui site/
shared share/  // Both the server and the page may import these files, so anyone can read them.
