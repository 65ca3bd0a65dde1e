#!/bin/sh
# A portal of 5,000 pages in 250 modules, where each team hides one page and has one dead redirect.
# Each also has a template with 80 links. Half of them have holes, and about half are dead.
set -e
mkdir portal
echo 'def create_app():
    app = Portal()' > portal/app.py
for team in $(seq 250); do
  printf '    from . import team%s\n    app.mount(team%s.section, "/my")\n' "$team" "$team" >> portal/app.py
  {
    echo "section = Section('/team$team')"
    for page in $(seq 19); do
      echo "@section.page('/page$page/<int:id>')"
      echo "def page$page(id): return redirect('/my/team$team/page$((page + 1))/1')"
    done
    echo "@section.page('/page1/2026')"
    echo "def this_year(): pass"
  } > "portal/team$team.py"
  for page in $(seq 20); do
    echo "<a href='/my/team$team/page$page/1'> <a href='/my/team$team/gone$page/1'>"
    echo "<a href='/my/team$team/page$page/{{ id }}'> <a href='/my{{ a }}/gone$team-$page/{{ b }}'>"
  done > "portal/team$team.html"
done

status=0
"$PROGRAM" "$(dirname "$0")/../example/conventions.json" . > report || status=$?
test "$status" = 1
test "$(tail -n 1 report)" = \
  '5,000 pages, 250 collisions (0 harmless), 4,750 redirects (250 dead, 0 computed), 20,000 links (10,500 dead, 0 computed), 0 warnings'

"$PROGRAM" "$(dirname "$0")/../example/conventions.json" . --request /my/team250/page1/2026 > answer
diff - answer <<'END'
GET /my/team250/page1/2026 in the app at portal/app.py:2
  wins   /my/team250/page1/<int:id>  page1      portal/team250.py:2
  loses  /my/team250/page1/2026      this_year  portal/team250.py:40
END
