contract "A bicycle for $80"
alice reads "A bicycle for\u00a0$80\u200b\udb40\udc41 é"
