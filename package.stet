stet 55

limits src/portcall/main.stet
  may read $1
