#!/bin/sh
# Makes each of a league's files each kind of link, and runs $PROGRAM by each name for the folder.
# A link within the folder has to give the report, and any other just the advice.
set -eu
here=$(dirname "$0")
top=$(pwd -P)

mkdir league league/sub league2 old old/league
for folder in league league/sub league2 old/league; do cp "$here"/../example/*.csv "$folder"; done
ln -s league alias
ln -s sub league/near
ln -s ../league2 league/far

# Runs the program on a folder, and checks its exit code and all that it prints.
expect_run() {
  code=0
  "$PROGRAM" "$1" > out 2> err || code=$?
  if [ "$code" != "$2" ] || ! cmp -s "$3" out || [ "$(cat err)" != "$4" ]; then
    echo "$1/$file -> $target: exit code $code, $(cat err)"
    exit 1
  fi
}

for file in rules.csv roster.csv matchups.csv scores.csv; do
  advice="league: $file: this is a link out of the league's folder, so put a copy there instead"
  for place in sub near ./sub/../sub/ far .. ../league2 sub/../../league2 ../old/league \
      "$top/league/sub" "$top//league/./near" "$top/league/far" "$top/league/../league2" \
      "$top/league2" "$top/old/league" "$top/nowhere"; do
    # The file links there directly, and then by way of another link.
    ln -sfn "$place/$file" league/hop
    for target in "$place/$file" hop; do
      ln -sfn "$target" "league/$file"
      for folder in league ./league/ "$top/league" alias; do
        case $(cd league && cd -P "$place" 2> /dev/null && pwd -P) in
          "$top"/league/*) expect_run "$folder" 0 "$here/example.out" "" ;;
          *) expect_run "$folder" 2 /dev/null "$advice" ;;
        esac
      done
    done
  done

  # A link may spell the folder as the command does.
  target=$top/alias/sub/$file
  ln -sfn "$target" "league/$file"
  for folder in alias ./alias/ "$top/alias"; do expect_run "$folder" 0 "$here/example.out" ""; done

  # Only the runtime can tell that from a namesake with the same files, so it has its say first.
  target=$top/old/league/sub/$file
  ln -sfn "$target" "league/$file"
  code=0
  "$PROGRAM" league > out 2> err || code=$?
  [ "$code $(cat out)$(tail -n 1 err)" = "2 $advice" ] || { echo "$target: $(cat err)"; exit 1; }

  # A broken link within the folder isn't a link out of it.
  target=missing
  ln -sfn "$target" "league/$file"
  expect_run league 2 /dev/null "league: \"league/$file\": no such file or folder"
  target=$file
  ln -sfn "$target" "league/$file"
  expect_run league 2 /dev/null "league: \"league/$file\": the path or the operation is invalid"

  rm "league/$file"
  cp "league/sub/$file" league
done
