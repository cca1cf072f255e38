// A specimen's photo, which its owner can add, replace or remove.
import icons { Icon }
import uploads
import extra/zoomable { Zoomable }
import ../../src/photos
import ../../src/specimens { Overview }

// The photo's id is in the address so that the browser fetches a new one.
pub view Picture(specimen_id: Str, photo_id: Str, name: Str) {
  <img src="/photos/{specimen_id}?photo={photo_id}" alt={name}/>
}

pub view PhotoPanel(specimen: Overview) {
  if specimen.photo_id is some(photo_id) {
    <Zoomable label="Photo">
      <Picture specimen_id={specimen.id} photo_id={photo_id} name={specimen.description.name}/>
    </Zoomable>
  }
  if specimen.is_mine {
    <PhotoButtons specimen_id={specimen.id} photo_id={specimen.photo_id}/>
  }
}

// The page has one queue, so that an earlier photo can't land on top of a later one even if the
// owner leaves the screen in between. One file at a time also leaves room on the line for a no.
action upload(specimen_id: Text, files: List<File>) {
  queue if running

  file = copy (files.first() else return)
  _ = await uploads.send(file, () => await Server.photos.set(specimen_id, file))
}

view PhotoButtons(specimen_id: Str, photo_id: Text?) {
  <p class="muted">
    "Curators can read anything that's saved in a photo, including where it was taken."
  </p>
  <uploads.DropZone on.files={upload(specimen_id, value)}>
    <div class="row">
      <uploads.FileButton
        class="small"
        accept="image/*"
        multiple={false}
        on.files={upload(specimen_id, value)}
      >
        <Icon name={icons.camera}/>
        if photo_id is none { "Add a photo" } else { "Replace photo" }
      </uploads.FileButton>
      if photo_id is some(shown) {
        <button class="small ghost" on.click={await Server.photos.remove(specimen_id, shown)}>
          "Remove photo"
        </button>
      }
    </div>
    <uploads.UploadList/>
  </uploads.DropZone>
}
