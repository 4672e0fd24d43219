# For scripts to include. Writes rules.json and figures.csv for a table of $1 rows and their total.
# The mistake, $2, is that `impaired` is "negative" or "too_large", or that `net` is "sorted" apart
# from its rows.
write_loan_book() {
  awk -v rows="$1" 'BEGIN {
    printf "{\"periods\": [\"Q1\"], \"tables\": [{\"name\": \"T\", \"rows\": ["
    for (r = 1; r <= rows; r++) printf "\"r%d\", ", r
    print "\"total\"], \"columns\": [\"gross\", \"impaired\", \"net\"], \"precision\": \"1\"}],"
    print "\"checks\": [{\"id\": \"net\", \"formula\": \"T[$row, net] = T[$row, gross] - T[$row, impaired]\"},"
    print "{\"id\": \"adds\", \"formula\": \"T[total, $column] = sum(T[r1..r" rows ", $column])\"}]}"
  }' > rules.json

  awk -v rows="$1" 'BEGIN {
    for (r = 1; r <= rows; r++) print 1000 + r * 7919 % 90000, 10 + r * 31 % 890
  }' > books

  awk '{ print $1 - $2 }' books | if [ "$2" = sorted ]; then sort -n; else cat; fi |
    paste books - | awk -v mistake="$2" 'function write(row, gross, impaired, net) {
      printf "Q1,T,%s,gross,%.0f\nQ1,T,%s,net,%.0f\n", row, gross, row, net
      printf "Q1,T,%s,impaired,%.0f\n", row, impaired * factor
    }
    BEGIN {
      factor = mistake == "negative" ? -1 : mistake == "too_large" ? 1000 : 1
      print "period,table,row,column,value"
    }
    { write("r" NR, $1, $2, $3); gross += $1; impaired += $2; net += $3 }
    END { write("total", gross, impaired, net) }' > figures.csv
}
