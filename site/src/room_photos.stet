// A room's photos, for a seeker to look through and for its host to change.
import icons { Icon }
import uploads
import extra/zoomable { Zoomable }
import ../../share/fields { max_photos }
import ../../src/photos

pub view Photo(room_id: Str, id: Str, alt: Str) {
  <img class="picture" src="/photos/{room_id}/{id}" alt={alt} loading="lazy"/>
}

pub view Gallery(room_id: Str, photo_ids: [Text]) {
  var chosen: Size = 0

  // The host may have removed the one that was chosen.
  live current: Size = if @chosen < photo_ids.size { @chosen } else { 0 }

  shown_id = photo_ids.get(@current) else return

  <div class="framed stage">
    <Zoomable
      label="Photos"
      fills={true}
      index={@current}
      count={photo_ids.size}
      on.swipe={@chosen = value}
    >
      <img src="/photos/{room_id}/{shown_id}" alt="Photo {@current + 1} of {photo_ids.size}"/>
    </Zoomable>
  </div>
  if photo_ids.size > 1 {
    <div class="thumbnails">
      for i, id in photo_ids key id {
        <button
          class="plain thumbnail"
          aria-label="Show photo {i + 1}"
          aria-pressed={i == @current}
          on.click={@chosen = i}
        >
          <Photo room_id={room_id} id={id} alt=""/>
        </button>
      }
    </div>
  }
}

// A ticket for each photo that's being sent or is about to be, in the order that they began.
var line: List<Int> = []

// The server keeps photos in the order that they arrive, and `uploads` would send three at once.
fn add_in_turn(room_id: Text, file: File) {
  ticket = (@line.last() else 0) + 1
  @line.push(ticket)
  _leaving = on_exit(() => @line.retain(it => it != ticket))

  // Once a file is canceled, the call below ends at once, and sends nothing.
  await until @line.first() == ticket
    or uploads.queue.any(it => it.file == file and it.stage is :canceling)
  await Server.photos.add(room_id, file)
}

action upload(file: File, room_id: Text) {
  overlap if running

  _ = await uploads.send(file, () => await add_in_turn(room_id, file), group: room_id)
}

pub view PhotoEditor(room_id: Str, photo_ids: [Text]) {
  <uploads.DropZone class="card stack" on.files={for file in value { upload(file, room_id) }}>
    <hgroup>
      <h2>"Photos"</h2>
      <p>"We remove the location that's saved in each file. Leave out any that show the street."</p>
    </hgroup>
    <div class="thumbnails">
      for i, id in photo_ids key id {
        <div class="thumbnail">
          <Photo room_id={room_id} id={id} alt="Photo {i + 1}"/>
          <button
            class="icon small remove"
            aria-label="Remove photo {i + 1}"
            on.click={await Server.photos.remove(room_id, id)}
          >
            <Icon name={icons.x}/>
          </button>
        </div>
      }
      if photo_ids.size < max_photos {
        <uploads.FileButton
          accept="image/jpeg,image/png"
          on.files={for file in value { upload(file, room_id) }}
        >
          <Icon name={icons.image_plus}/>
          "Add photos"
        </uploads.FileButton>
      }
    </div>
    <uploads.UploadList group={room_id}/>
  </uploads.DropZone>
}
