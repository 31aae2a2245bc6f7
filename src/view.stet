// The screens that players ask for.

const drawing = `
  depth 0           rim
                   /   \
        1    juniper   overlook
              /    \   /    \
        2  mine    spring   fort
             |     /    \    |
        3  echo  cave   terrace
              \   /       |
        4    narrows    dunes
                   \    /
        5          bottom
  `

pub fn map() -> Text { drawing }
